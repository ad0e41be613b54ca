@import "stet/look";

@palette { color: #f5b02e; gray: cool }

:root {
  --radius: 10px;
  --font-size: 14px;
  --font-heading: "Iowan Old Style", Palatino, Georgia, serif;
  --inset: 12px;
}

html, body { height: 100%; overflow: hidden; }

canvas {
  position: fixed;
  inset: 0;
  width: 100%;
  height: 100%;
  touch-action: none;
  cursor: crosshair;
  outline-offset: -3px;
}

.panel {
  position: fixed;
  margin: 0;
  padding: 10px 12px;
  border-radius: 14px;
  color: #f4f1e4;
  background: rgb(14 32 32 / 0.88);
  box-shadow: 0 2px 12px rgb(0 0 0 / 0.25);
}

.no-gpu { top: 40%; left: 50%; translate: -50%; }

.controls { left: var(--inset); bottom: var(--inset); }
.controls .row { --gap: 4px; flex-wrap: nowrap; }
.controls [aria-pressed="true"] { color: #241703; background: #f5b02e; }
.hint { margin: 0 2px 8px; font-size: 13px; }

.toasts { --toasts-inset: 5rem 1rem auto auto; }
