.months { display: flex }
.months span { padding-left: 5px; border-left: 1px solid var(--border); white-space: nowrap }

.legend {
  display: flex;
  flex-wrap: wrap;
  gap: 2px 12px;
  margin: 0;
  padding: 0;
  list-style: none;
  print-color-adjust: exact;
}

.legend li { margin: 0 }

.legend [class*="key-"]::before {
  content: "";
  display: inline-block;
  width: 11px;
  height: 11px;
  margin: 0 4px -1px 0;
  border-radius: 2px;
  background: var(--key);
}

.key-herd { --key: var(--herd) }
.key-resting { --key: var(--grass-resting) }
.key-ready { --key: var(--grass-ready) }
.key-hay { --key: var(--hay) }
.key-fault { --key: var(--fault-hatch) }
