.board {
  --handle: 28px;
  padding: 8px 14px 10px 4px;
  border: 1px solid var(--border);
  border-radius: 12px;
  background: var(--card);
}

/* Each band has controls on the left, and its part of the calendar on the right. */
.band {
  display: grid;
  grid-template-columns: clamp(660px, 49%, 760px) minmax(0, 1fr);
  gap: 6px 18px;
  align-items: center;
  margin-inline-start: var(--handle);
}

.herd, .barn, .controls { display: grid; gap: 5px 12px; align-items: center }
.herd { grid-template-columns: 112px 1fr; row-gap: 8px; align-items: baseline; font-size: 13px; font-weight: 600 }
.barn { grid-template-columns: 128px 1fr; font-size: 13px; font-weight: 600 }
.barn small { color: var(--muted-foreground); font-size: 11px; font-weight: 400 }
.controls { grid-template-columns: 112px 8fr 4fr 7fr 6.2fr }

/* Hay is set above the chart, since a laptop has no room for more rows below the herd's. */
.fodder { display: grid; grid-template-rows: auto 1fr; gap: 6px; align-self: stretch }

.headings {
  padding: 6px 0 2px;
  color: var(--muted-foreground);
  font-size: 12px;
  font-weight: 600;
}

.footnotes { padding-top: 8px; color: var(--muted-foreground); font-size: 12px }
.footnotes p { margin: 0 }

.paddocks { display: block; margin: 0; padding: 0 }

.paddocks > :global(li) {
  display: flex;
  gap: 0;
  margin: 0;
  padding: 0;
  border: 0;
  border-top: 1px solid var(--border);
  border-radius: 0;
  background: var(--card);
}

.paddocks > :global(li > button) {
  box-sizing: border-box;
  flex: none;
  width: var(--handle);
  height: 34px;
  margin: 0;
  padding: 8px;
  opacity: 0.6;
}

.paddock { flex: 1; margin: 0; padding: 2px 0 }

.name { display: grid; line-height: 1.25; font-size: 13px; white-space: nowrap }
.name small { color: var(--muted-foreground); font-size: 11px }
.name span { color: var(--water-text) }

@media (max-width: 1150px) {
  .band { grid-template-columns: minmax(0, 1fr) }
  .paddock { padding: 8px 0 }
  .headings { position: sticky; top: 0; z-index: 2; padding-top: 4px; background: var(--card) }
}

@media (max-width: 760px) {
  .herd, .barn { grid-template-columns: 1fr }
  .headings .controls { display: none }
  .controls { grid-template-columns: 8fr 5fr }
  .name { grid-column: 1 / -1; display: flex; gap: 8px; align-items: baseline; font-size: 15px }
  [data-heading]::before { content: attr(data-heading); color: var(--muted-foreground); font-size: 11px }
}
