.explanation {
  position: sticky;
  bottom: 8px;
  z-index: 5;
  display: grid;
  grid-template-columns: 4fr 5fr 4fr;
  gap: 10px 24px;
  max-height: 60dvh;
  overflow: auto;
  padding: 12px 12px 12px 18px;
  border: 1px solid var(--trouble);
  border-radius: 12px;
  background: var(--card);
  box-shadow: 0 4px 24px #0003;
  outline: none;
}

h2, h3, p { margin: 0 }
h2 { margin-bottom: 4px; color: var(--trouble); font-size: 20px }
h3 { margin-bottom: 4px; color: var(--muted-foreground); font: 600 12px/1.5 var(--font-sans) }

.room { display: grid }
.room > * { grid-area: 1 / 1 }
.unseen { visibility: hidden }

ul { margin: 0; padding-left: 16px; font-size: 13px; line-height: 1.3 }
li { margin: 2px 0 }
li::marker { color: var(--trouble) }

.offer { display: grid; gap: 6px; align-content: start; padding: 10px 14px; border-radius: 8px; background: var(--option) }
.offer h3 { margin: 0 }
.offer .room p { font-size: 15px; font-weight: 700; line-height: 1.3 }
.another, .another button { font-size: 12px }

@media (max-width: 900px) {
  .explanation { grid-template-columns: 1fr; padding: 12px }
}
