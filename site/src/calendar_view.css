.months { display: flex }
.months span { padding-left: 5px; border-left: 1px solid var(--border); white-space: nowrap }

.legend {
  display: flex;
  flex-wrap: wrap;
  gap: 2px 12px;
  margin: 0;
  padding: 0;
  list-style: none;
  print-color-adjust: exact;
}

.legend li { margin: 0 }

.legend [class*="key-"]::before {
  content: "";
  display: inline-block;
  width: 11px;
  height: 11px;
  margin: 0 4px -1px 0;
  border-radius: 2px;
  background: var(--key);
}

.key-herd { --key: var(--herd) }
.key-fed { --key: var(--bale) }
.key-resting { --key: var(--grass-resting) }
.key-ready { --key: var(--grass-ready) }
.key-hay { --key: var(--hay) }
.key-fault { --key: var(--fault-hatch) }

.feed { position: relative; align-self: stretch; min-height: 78px; margin: 0; font-size: 12px }
.feed svg { position: absolute; width: 100%; height: 100% }
.feed svg * { vector-effect: non-scaling-stroke }
.feed polygon { fill: var(--grass-resting); fill-opacity: 0.55; stroke: var(--grass-ready) }
.appetite { stroke: var(--herd); stroke-width: 1.5; stroke-dasharray: 5 3 }

.feed figcaption { position: absolute; left: 6px; bottom: 2px; margin: 0; color: var(--foreground); font-size: 12px }
.feed span { position: absolute; right: 0; color: var(--herd); font-weight: 600 }
