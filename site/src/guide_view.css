.guide {
  display: grid;
  grid-template-columns: repeat(auto-fit, minmax(min(100%, 340px), 1fr));
  gap: 10px 28px;
  padding: 6px 16px;
  color: var(--muted-foreground);
  font-size: 13px;
}

p { margin: 0 }
strong { color: var(--foreground) }
