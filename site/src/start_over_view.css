.start-over { width: 27rem }

h2 { outline: none }
p, ul { margin: 0 }
ul { font-weight: 700 }

.trouble { display: grid; gap: 6px; margin-top: 12px; padding: 10px 14px; border-radius: 8px; background: var(--trouble-wash) }
.answers { justify-content: end }
