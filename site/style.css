@import "stet/look";

@palette { color: #35662f; gray: warm }

:root {
  --font-size: 14px;
  --font-heading: "Iowan Old Style", "Palatino Linotype", Georgia, serif;

  --paper: light-dark(#f6f3e9, #161713);
  --option: light-dark(#e6efda, #2c3827);
  --strike: light-dark(#b5533c, #e08a73);
  --trouble: light-dark(#b8321a, #ff8f75);
  --trouble-wash: light-dark(#fcebe4, #3d231c);
  --soil: light-dark(#f7f4ea, #22231d);
  --grass-resting: light-dark(#c9e0a4, #435c33);
  --grass-ready: light-dark(#6fa850, #6aa34d);
  --herd: light-dark(#48291a, #f5e3cd);
  --hay: light-dark(#ecc95f, #b8962f);
  --hay-text: light-dark(#7a5600, #f0d078);
  --parched: light-dark(#d9d2c0, #46433a);
  --water: light-dark(#3d8fc9, #66b2e6);
  --water-text: light-dark(#1f6699, #8cc6ee);
  --alarm: #e5391b;
  --fault-hatch: repeating-linear-gradient(135deg, var(--alarm) 0 4px, #ffd9cf 4px 5px);
  --bale: radial-gradient(closest-side, #ffe9a3 62%, #48291a 70% 92%, transparent);
  --dry-hatch: repeating-linear-gradient(135deg, color-mix(in srgb, var(--soil) 62%, transparent) 0 4px, var(--parched) 4px 5px);
}

html, body { background: var(--paper) }

main {
  display: grid;
  grid-template-columns: minmax(0, 1fr);
  gap: 8px;
  max-width: 1680px;
  margin: 0 auto;
  padding: 8px clamp(8px, 1.6vw, 24px) 24px;
}

.masthead { display: flex; flex-wrap: wrap; gap: 8px 24px; align-items: center; justify-content: space-between }
.masthead hgroup { display: flex; flex-wrap: wrap; gap: 0 14px; align-items: baseline }
.masthead h1 { margin: 0; font-size: 27px }
.masthead p { margin: 0 }
.tools { --gap: 4px }

.panels { display: grid; grid-template-columns: repeat(auto-fit, minmax(min(100%, 520px), 1fr)); gap: 12px }

.panel {
  display: flex;
  flex-direction: column;
  gap: 10px;
  padding: 14px 16px;
  border: 1px solid var(--border);
  border-radius: 12px;
  background: var(--card);
}

.panel > header { display: flex; flex-wrap: wrap; gap: 2px 16px; align-items: center; justify-content: space-between }
.panel h2 { margin: 0; font-size: 19px }

/* A printout is of the plan that she has, so it leaves out whatever she's only weighing up. */
@media print {
  dialog, .explanation { display: none !important }
}
