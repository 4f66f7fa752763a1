/* On screen, the table takes the height of the map beside it, and scrolls. On paper it runs on. */
@media screen {
  .jobs { flex: 1 1 360px; min-height: 0; overflow: auto; contain: size }
}

.jobs :global(:is(td, th)) { background: var(--card) }
.jobs :global(td) { height: auto; padding-block: 5px }

/* A phone has room for just the date and the job. A column's cell_class would miss its heading. */
@media screen and (max-width: 48rem) {
  .jobs :global(:is(td, th):nth-child(n + 3)) { display: none }
}
