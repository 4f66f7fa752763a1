.summary {
  display: grid;
  grid-template-columns: max(380px, 33%) minmax(0, 1fr);
  gap: 10px 18px;
  align-items: center;
}

/* Nothing here may wrap, or a preview would move the grid out from under the pointer. */
.verdict {
  display: grid;
  grid-template-columns: auto minmax(0, 1fr);
  gap: 0 12px;
  align-items: center;
  padding: 5px 14px;
  border: 1.5px solid transparent;
  border-radius: 10px;
  background: var(--option);
  color: var(--primary-text);
  line-height: 1.35;
}

.verdict > :global(svg) { grid-row: span 2; width: 26px; height: 26px }
.verdict strong, .verdict span, dt, dd { overflow: hidden; text-overflow: ellipsis; white-space: nowrap }
.verdict span { color: var(--foreground); font-size: 13px }
.verdict.preview { border: 1.5px dashed }
.verdict.broken { background: var(--trouble-wash); color: var(--trouble) }

dl { display: grid; grid-template-columns: 7fr 7fr 7fr 7fr 8.5fr 4.5fr; gap: 6px; margin: 0 }
dl > div { min-width: 0 }
dt { color: var(--muted-foreground); font-size: 12px; font-weight: 400 }
dd { height: 26px; margin: 0; line-height: 26px }
dd b { font-size: 19px; font-variant-numeric: tabular-nums }
dd small { margin-left: 5px; color: var(--muted-foreground); font-size: 11px }

/* The totals preview her figures, so they close up to stay clear of the sheet. */
@media (min-width: 1231px) {
  .beside-sheet { grid-template-columns: 630px minmax(0, 1fr) }
  .beside-sheet dl { grid-template-columns: repeat(6, auto) }
  .beside-sheet dd b { font-size: 16px }
}

@media (max-width: 1230px) { .summary { grid-template-columns: minmax(0, 1fr) } }
@media (max-width: 860px) { dl { grid-template-columns: 1fr 1fr 1fr; padding: 0 14px } }
@media (max-width: 560px) { dl { grid-template-columns: 1fr 1fr } }
