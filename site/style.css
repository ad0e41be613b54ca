@import "stet/look";

@palette { color: #f5b02e; gray: cool }

:root {
  --radius: 10px;
  --font-size: 14px;
  --font-heading: "Iowan Old Style", Palatino, Georgia, serif;

  /* Every panel is fixed to the window, so these offsets are all that keeps one off another. */
  --inset: 12px;

  /* From the top. One message is no taller than the title, and three end above the ward's outline.
     On a phone, the ledger also ends above --under-messages. */
  --under-title: calc(var(--inset) + 52px);
  --message-height: 46px;
  --messages-height: calc(3 * var(--message-height));
  --ward-outline: 2px;
  --under-messages: calc(var(--inset) + var(--messages-height) + var(--ward-outline));

  /* From the bottom. A window up to 500px high has no hint or chart, so both panels are short. */
  --over-toolbar: calc(var(--inset) + 92px);
  --over-ledger: calc(var(--inset) + 136px);
  --over-short-toolbar: calc(var(--inset) + 60px);
  --over-short-ledger: calc(var(--inset) + 64px);

  /* On a phone, the news stands on the toolbar. */
  --over-news: calc(var(--over-toolbar) + 32px);
}

html, body { height: 100%; overflow: hidden; }

canvas {
  position: fixed;
  inset: 0;
  width: 100%;
  height: 100%;
  touch-action: none;
  cursor: crosshair;
  outline-offset: -3px;
}

/* ---- The title, the toolbar, the news, the ledger, the guide and Look's card ---- */

.panel {
  position: fixed;
  margin: 0;
  padding: 10px 12px;
  border-radius: 14px;
  color: #f4f1e4;
  background: rgb(14 32 32 / 0.88);
  box-shadow: 0 2px 12px rgb(0 0 0 / 0.25);
}

.no-gpu { top: 40%; left: 50%; translate: -50%; }

.controls { left: var(--inset); bottom: var(--inset); }
.controls .row { --gap: 4px; flex-wrap: nowrap; }
.controls [aria-pressed="true"] { color: #241703; background: #f5b02e; }
.hint { margin: 0 2px 8px; font-size: 13px; }

.title {
  top: var(--inset);
  left: var(--inset);
  display: flex;
  justify-content: space-between;
  align-items: center;
  gap: 10px;
  padding: 5px 6px 5px 14px;
}

.title h1 { margin: 0; font-size: 19px; font-weight: 600; white-space: nowrap; }

.news {
  bottom: var(--inset);
  left: 50%;
  translate: -50%;
  padding: 5px 14px;
  white-space: nowrap;
  pointer-events: none;
}

.ledger { right: var(--inset); bottom: var(--inset); width: 290px; }

.figures { display: flex; justify-content: space-between; gap: 10px; margin: 0; }
.figures dt { font-size: 11px; color: #b4c4bc; white-space: nowrap; }
.figures dd { margin: 0; font-size: 18px; font-weight: 600; line-height: 1.2; font-variant-numeric: tabular-nums; }
.wings { color: #6fbcff; }
.syrup { color: #ffc94a; }

.chart { display: block; width: 100%; height: 30px; margin: 4px 0; overflow: visible; border-bottom: 1px solid #ffffff30; }
.chart polyline { fill: none; stroke: #ffc94a; stroke-width: 1.6; vector-effect: non-scaling-stroke; }

.tempers { display: flex; justify-content: space-between; margin: 0; padding: 0; list-style: none; font-size: 12px; }
.tempers li { margin: 0; }

[class^="temper-"]::before {
  content: "";
  display: inline-block;
  width: 16px;
  height: 8px;
  margin-right: 6px;
  border-radius: 4px;
  background: var(--skin);
}

.temper-thrifty { --skin: #dcee60; }
.temper-steady { --skin: #fff1d4; }
.temper-wary { --skin: #e4b3f5; }

.guide { color: #f4f1e4; background: #0e2020; }
.guide h2 { outline: none; }
.guide ul { padding-left: 1.2em; }
.guards { color: #ff8a50; }

.inspector { top: var(--inset); right: var(--inset); width: 270px; font-size: 13px; }
.inspector.on-left { top: var(--under-title); right: auto; left: var(--inset); }
.inspector header, .ward header { display: flex; justify-content: space-between; align-items: center; }
.inspector h2, .ward h2 { margin: 0; font-size: 17px; }
.inspector p, .ward p { margin: 0 0 6px; color: #ffc94a; }
.inspector dl, .inspector dd { margin: 0; text-align: right; }
.inspector dl div { display: flex; justify-content: space-between; gap: 12px; }
.inspector dt { color: #b4c4bc; white-space: nowrap; }

.account {
  display: flex;
  flex-wrap: wrap;
  justify-content: space-between;
  gap: 0 6px;
  margin: 3px 0 0;
  padding: 3px 0 0;
  border-top: 1px solid #ffffff30;
  list-style: none;
  font-size: 12px;
  color: #b4c4bc;
}

.account li { margin: 0; }
.account b { color: #f4f1e4; }

/* ---- The same panels in smaller windows ---- */

@media (max-width: 1240px) {
  .inspector { top: var(--under-title); }
  .news { inset: var(--inset) var(--inset) auto auto; translate: none; }
}

/* In a low window, the toolbar and the ledger have to fit under the tags of the lowest leaves. */
@media (min-width: 960px) and (max-height: 840px) {
  .controls, .ledger { bottom: 8px; padding-block: 5px; line-height: 1.2; }
  .hint { margin-bottom: 3px; }
  .ledger { width: 260px; }
  .figures dd { font-size: 16px; }
  .chart { height: 18px; margin: 1px 0 3px; }
}

/* The toolbar and the news are tightened where they'd meet their neighbors or the window's edge. */
@media (max-width: 490px), (min-width: 601px) and (max-width: 810px) {
  .segmented svg { display: none; }
}

@media (max-width: 410px) {
  .segmented button { padding-inline: 9px; }
}

@media (min-width: 601px) and (max-width: 700px) {
  .ledger { width: 260px; }
}

@media (max-width: 380px), (min-width: 601px) and (max-width: 700px) {
  .segmented button { padding-inline: 5px; font-size: 13px; }
  .hint { max-width: 250px; font-size: 11px; }
  .panel.news { font-size: 12px; }
}

/* On a phone the panels are stacked above and below the vine. */
@media (max-width: 600px) {
  :root { --phone-width: calc(100vw - 2 * var(--inset)); }
  .controls, .title { right: var(--inset); }
  .controls .row { justify-content: space-between; }
  .ledger { top: var(--under-title); bottom: auto; left: var(--inset); width: auto; }
  .chart { display: none; }
  .inspector, .inspector.on-left { inset: var(--under-title) var(--inset) auto; width: auto; background: #0e2020; }
  .news { inset: auto auto var(--over-toolbar) 50%; translate: -50%; font-size: 13px; }
}

@media (max-height: 500px) {
  .chart, .tempers, .hint { display: none; }
}

/* Without its hint, a phone's toolbar is lower, and the news follows it down. */
@media (max-width: 600px) and (max-height: 500px) {
  .news { bottom: var(--over-short-toolbar); }
}

/* ---- The ward's panel ---- */

/* It stands on the ledger or the toolbar, and stops short of the middle leaf's tag. */
.ward {
  --floor: var(--over-ledger);
  right: var(--inset);
  bottom: var(--floor);
  width: min(290px, 50vw - 5.5vh - var(--inset));
  max-height: calc(100dvh - var(--under-title) - var(--floor));
  overflow-y: auto;
  padding-block: 7px;
  font-size: 13px;
  line-height: 1.3;
  box-shadow: 0 0 0 var(--ward-outline) #ff38a2, 0 2px 12px rgb(0 0 0 / 0.25);
}

.ward.on-left { --floor: var(--over-toolbar); right: auto; left: var(--inset); }
.ward header { gap: 6px; }
.ward header button { flex: none; }
.ward p { margin-block: 2px 4px; }
.ward .best { margin-bottom: 0; color: #6fbcff; }
.ward .figures { flex-wrap: wrap; gap: 0 8px; }
.ward .figures dd { font-size: 15px; white-space: nowrap; }
.orders { display: grid; grid-template-columns: 1fr 1fr; gap: 16px; margin-top: 5px; }
.orders label { gap: 0; font-size: 13px; font-weight: normal; }
.orders b { color: #ffc94a; font-size: 15px; }
.orders input { width: 100%; min-width: 0; height: 24px; margin: 0; }

@media (max-height: 500px) and (min-width: 601px) {
  .ward, .ward.on-left { --floor: var(--over-short-ledger); }
}

/* A small phone on its side has no room for the ledger as well. */
@media (max-width: 600px) and (orientation: landscape) {
  .ward, .ward.on-left { --floor: calc(var(--over-toolbar) + 4px); background: #0e2020; z-index: 1; }
  main:has(.ward) .ledger { display: none; }
}

/* On a phone that's upright, it goes above or below its leaf. Above, it makes way for Look's card by
   moving up to the title, and the card goes under it. */
@media (max-width: 600px) and (orientation: portrait) {
  main { --raised-height: 160px; }
  .ward, .ward.on-left { inset: auto var(--inset) var(--over-news); width: auto; max-height: calc(43dvh - var(--over-news)); }
  .ward.at-top { top: var(--under-messages); bottom: auto; max-height: calc(60dvh - var(--under-messages)); }
  main:has(.inspector) .ward.at-top { top: var(--under-title); max-height: var(--raised-height); background: #0e2020; z-index: 1; }
  main:has(.ward.at-top) .inspector { top: calc(var(--under-title) + var(--raised-height) + 6px); }
}

/* A window this low can't stack the card over the ward's panel, so they take a side each. The panel
   can come right up to the title, which leaves room for only the newest message. */
@media (max-height: 599px) and (orientation: landscape) {
  main:has(.ward) .inspector { inset: var(--under-title) auto auto var(--inset); width: min(270px, 50vw - 16px); }
  main:has(.ward.on-left) .inspector { inset: var(--under-title) var(--inset) auto auto; }
  .toast ~ .toast { display: none; }
}

/* ---- Messages ---- */

/* They start over the title, newest first, and span a phone as the title does. */
.toasts {
  --toasts-inset: var(--inset) auto auto var(--inset);
  width: var(--phone-width, 300px);
  max-height: var(--messages-height);
  overflow: hidden;
}

.toast {
  min-height: var(--message-height);
  margin: 0;
  padding: 0 4px 0 12px;
  gap: 4px;
  border-color: #f5b02e;
  box-shadow: none;
  font-size: 13px;
  line-height: 1.2;
}

/* Look's card can come right up to the title too, and leaves room for only the newest. */
main:has(.inspector) .toast ~ .toast { display: none; }
