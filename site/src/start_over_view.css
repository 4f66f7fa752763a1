.start-over { width: 27rem }

h2 { outline: none }
p { margin: 0 }

.trouble { display: grid; gap: 6px; margin-top: 12px; padding: 10px 14px; border-radius: 8px; background: var(--trouble-wash) }
.trouble :global(:is(p, ul)) { margin: 0 }
.trouble :global(ul) { font-weight: 700 }
.answers { justify-content: end }
