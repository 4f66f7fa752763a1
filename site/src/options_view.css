.options {
  display: grid;
  grid-auto-flow: column;
  grid-auto-columns: 1fr;
  gap: 1px;
}

.options:has(> :nth-child(21)) { grid-auto-flow: row; grid-template-columns: repeat(20, 1fr) }

.option {
  min-width: 0;
  min-height: 0;
  height: 24px;
  padding: 0;
  display: block;
  border-radius: 4px;
  background: var(--option);
  color: var(--foreground);
  font-size: 12px;
  font-weight: 400;
  font-variant-numeric: tabular-nums;
  text-align: center;
  cursor: pointer;
}

.option:focus-visible { position: relative; outline-offset: 0 }

.option[aria-pressed="true"] {
  background: var(--primary);
  color: var(--primary-foreground);
  font-weight: 700;
  print-color-adjust: exact;
}

/* A level line is easy to miss on one digit, so the stroke goes across the whole button. */
.option.blocked {
  background: linear-gradient(to top left, transparent calc(50% - 0.9px), var(--strike) 50%, transparent calc(50% + 0.9px))
    center / calc(100% - 4px) 50% no-repeat;
  color: var(--muted-foreground);
  print-color-adjust: exact;
}

/* On paper, a ring could be taken for one of her choices. */
@media screen {
  .option:hover { box-shadow: inset 0 0 0 1.5px var(--primary) }
  .option.blocked:hover { box-shadow: inset 0 0 0 1.5px var(--trouble) }
  .option.wanted { background-color: var(--trouble-wash); box-shadow: inset 0 0 0 2px var(--trouble) }
  .option.in-the-way { z-index: 1; box-shadow: 0 0 0 1px var(--card), 0 0 0 3px var(--alarm) }
}

@media (forced-colors: active) {
  .option.blocked { text-decoration: line-through }
  .option[aria-pressed="true"] { border: 2px solid }
}

@media (max-width: 760px) {
  .option { height: 34px; font-size: 13px }
  .options:has(> :nth-child(11)) { grid-auto-flow: row; grid-template-columns: repeat(10, 1fr) }
}
