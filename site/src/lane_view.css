.lane {
  position: relative;
  height: clamp(34px, 4.9vh - 3px, 52px);
  background: var(--soil);
  print-color-adjust: exact;
  forced-color-adjust: none;
}

svg { position: absolute; width: 100%; height: 100% }
line { stroke: var(--foreground); stroke-opacity: 0.14; vector-effect: non-scaling-stroke }

.spell-ready { fill: var(--grass-ready) }
.spell-resting { fill: var(--grass-resting) }
.spell-hay { fill: var(--hay) }
.spell-grazed { fill: none }

.stay { position: absolute; border-radius: 2px; background: var(--herd) }
.stay.faulty { background: var(--fault-hatch) }

/* A round bale keeps its size, so that it shows even on a stay of one day. */
.stay.hay-fed::after { content: ""; position: absolute; inset: calc(50% - 5px); background: var(--bale) }

.dry {
  position: absolute;
  inset: 0;
  display: flex;
  align-items: center;
  overflow: hidden;
  border-left: 2px solid var(--water);
  background: var(--dry-hatch);
}

.dry span {
  z-index: 1;
  margin-left: 6px;
  padding: 0 5px;
  border-radius: 3px;
  background: var(--card);
  color: var(--water-text);
  font-size: 11px;
  white-space: nowrap;
}

.crop {
  z-index: 1;
  position: absolute;
  top: 50%;
  translate: -4px -50%;
  padding: 0 5px;
  border-radius: 3px;
  background: var(--card);
  color: var(--hay-text);
  font-size: 11px;
  white-space: nowrap;
}

.stranded { position: absolute; inset: 0; background: var(--fault-hatch); opacity: 0.3 }

.playhead { position: absolute; inset-block: -3px; border-left: 1px dashed var(--foreground); pointer-events: none }
