@import "stet/look";

@palette { color: #c8452d; gray: warm }

:root {
  --radius: 10px;
  --font-heading: ui-rounded, "SF Pro Rounded", "Nunito", "Trebuchet MS", system-ui, sans-serif;
  --paper: light-dark(#f8f3ea, #0e0c0a);
  --floor: light-dark(#f1e2c6, #352c23);
  --floor-tile: light-dark(#ecdbbb, #3a3026);
  --floor-ink: light-dark(#46331f, #eadbc3);
  --gold: #e5a50a;
  --alarm: light-dark(#b3261e, #ff9d8f);
  --good: light-dark(#1b7340, #6fd598);
}

/* Each line has one of these colors, wherever it's shown. All of them carry white text. */
.tone-0 { --tone: #cf4430 }
.tone-1 { --tone: #2673c8 }
.tone-2 { --tone: #21854f }
.tone-3 { --tone: #8a55cc }
.tone-4 { --tone: #b9620a }
.tone-5 { --tone: #0d8089 }
.tone-6 { --tone: #c73a82 }
.tone-7 { --tone: #6b7a14 }

html, body { background: var(--paper) }

/* A scrollbar that came or went in the middle of a stroke would resize the floor. */
@media screen {
  html { overflow-y: scroll }
}

/* A low window gets a narrower page, so that the floor and the timeline are both in sight. */
.app { max-width: clamp(1180px, 200dvh - 316px, 1800px); margin-inline: auto; padding: 0 20px 32px }

.masthead { display: flex; align-items: center; gap: 12px; padding-block: 10px }
.masthead hgroup { display: flex; align-items: baseline; gap: 14px; margin-inline-end: auto }
.masthead h1 { margin: 0; font-size: 1.3rem; font-weight: 800; white-space: nowrap }
.masthead p { margin: 0; color: var(--muted-foreground) }
.logo { width: 40px; flex: none }
.logo rect { fill: var(--tone) }
.app > .alert { margin-block: 0 12px }

main { display: grid; grid-template-columns: minmax(0, 1fr) 20rem; grid-template-rows: auto 1fr; align-items: start; gap: 12px }
aside { grid-row: span 2 }
.stage, aside { display: grid; grid-template-columns: minmax(0, 1fr); gap: 12px }
aside .panel { display: grid; gap: 10px; padding: 14px 16px; font-size: 0.9rem }
aside h2 { margin: 0; font-size: 1.05rem; font-weight: 750 }
aside p { margin: 0 }
.fields { display: grid; grid-template-columns: 1fr 1fr; gap: 8px 10px }
.fields label { gap: 2px; font-size: 0.8rem }
.fields input { width: 100%; min-width: 0 }
.fields input:invalid { border-color: var(--alarm) }
.panel { border: 1px solid var(--border); border-radius: 14px; background: var(--card) }

.toolbar { --gap: 2px; flex-wrap: nowrap }

/* In one column, the finale comes straight after the timeline. */
@media screen and (max-width: 1050px) {
  main { grid-template-columns: repeat(auto-fit, minmax(min(15rem, 100%), 1fr)); grid-template-rows: none; align-items: stretch }
  .stage, aside { display: contents }
  .stage > *, .piece-list { grid-column: 1 / -1 }
  aside .panel { align-content: start }
  .masthead p { display: none }
}

@media screen and (max-width: 700px) {
  .app { padding-inline: 10px }
  .masthead { gap: 6px }
  .masthead h1 { font-size: 1rem; line-height: 1.1; white-space: normal }
  .logo { width: 30px }
}

@media print {
  html, body { background: none }
  .app { min-height: 0 !important; padding: 0; print-color-adjust: exact }
  main, .app .floor { display: block }
  .app :is(.toolbar, .palette-tools, .hint, .timeline, .proposed, .aim, .ring, .zoomable-buttons, .trial) { display: none }
  aside { grid-template-columns: minmax(0, 1fr) auto; align-items: start; margin-block: 12px }
  aside .panel { break-inside: avoid }
}
