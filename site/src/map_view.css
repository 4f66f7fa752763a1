.map > svg { width: 100%; border-radius: 8px; background: light-dark(#dfe3c3, #2b3123) }

.ground { stroke: #fff; stroke-width: 1.2; stroke-dasharray: 4 3 }
.hedge { fill: none; stroke: #3c5f31; stroke-width: 4; stroke-linejoin: round }
.bushes { stroke-width: 8; stroke-linecap: round; stroke-dasharray: 0 6 0 13 1 7 0 21 }
.drop { fill: #3d8fc9; stroke: #fff; stroke-width: 1.5 }

text {
  fill: #20281a;
  stroke: #fffd;
  stroke-width: 3.5;
  stroke-linejoin: round;
  paint-order: stroke;
  font-size: 14px;
  font-weight: 700;
  text-anchor: middle;
}

.no-water { fill: #1f6699; font-size: 12px }

.river { fill: none; stroke: #7db7de; stroke-width: 13 }
.track { fill: none; stroke: #cdb88e; stroke-width: 14 }
.trees { stroke: #557d43; stroke-width: 25; stroke-linecap: round }

.cow { filter: drop-shadow(0 1px 2px #0008); transition: transform 170ms ease-out }
.coat { fill: #74391d }
.horns { fill: none; stroke: #fffaf0; stroke-width: 3; stroke-linecap: round }
.spots { stroke: #21110a; stroke-width: 3; stroke-linecap: round }

.player { display: grid; grid-template-columns: 96px 1fr; gap: 14px; align-items: center }
.player input { width: 100%; max-width: none }
.day-tip { min-height: 2lh; margin: 0; color: var(--muted-foreground); font-size: 13px }

@media (prefers-reduced-motion) { .cow { transition: none } }
