.sheet-of-figures { width: min(660px, 100vw); max-width: none; padding: 0 }

/* The calendar behind the sheet previews the figures, so it has to stay legible. */
.sheet-of-figures::backdrop { background: #0001; backdrop-filter: none }

form { display: flex; flex-direction: column; gap: 0; height: 100%; max-width: none }
.entries { flex: 1; overflow: auto; padding: 18px 20px }
.entries > * + *, .lands { margin-top: 14px }

fieldset { display: grid; grid-template-columns: repeat(auto-fill, minmax(88px, 1fr)); gap: 8px }
legend { margin-bottom: 4px; font-weight: 700 }
label { gap: 2px; font-weight: 400 }
.wide { grid-column: span 2 }
.rounding { grid-column: 3 / -1; align-self: end; padding-bottom: 6px }
input { min-width: 0 }
input:invalid { border-color: var(--trouble); background: var(--trouble-wash) }

.lands :global(td) { height: auto; padding-block: 3px }
.short { width: 70px; min-height: 30px; height: 30px }
.water { width: 140px; min-height: 30px; height: 30px; padding-block: 0 }

/* The buttons scroll with the list, so that she can't reach them without passing every change. */
.outcome { display: grid; gap: 10px; max-height: 50dvh; overflow: auto; padding: 14px 20px; background: var(--option) }
.outcome.broken { background: var(--trouble-wash) }
.outcome :global(p) { margin: 0 0 4px }
.outcome :global(ul) { margin: 0; font-weight: 700 }
.outcome :global(ul + p) { margin-top: 6px }
