.timeline { --names: 4.6rem; padding: 10px 16px 12px }
header { display: flex; flex-wrap: wrap; align-items: center; justify-content: space-between; gap: 8px 16px }
.nothing { margin: 0; padding: 36px 0; text-align: center; color: var(--muted-foreground) }

/* A long list of lines scrolls by itself, so that the floor stays in sight while a clip is stretched. */
.scroller { max-height: max(19rem, 38dvh); margin-top: 8px; overflow: hidden auto }
.lanes { position: relative }
ol { position: relative; z-index: 1; margin: 0; padding: 0; list-style: none }

.ruler { position: sticky; top: 0; z-index: 2; height: 26px; margin-left: var(--names); border-radius: 6px 6px 0 0; background: var(--muted) }

.ruler span {
  position: absolute;
  bottom: 0;
  padding: 0 0 4px 10px;
  border-left: 1px solid var(--muted-foreground);
  color: var(--muted-foreground);
  font-size: 0.72rem;
  line-height: 1;
  white-space: nowrap;
}

/* The slider isn't seen, and the playhead stands in for its thumb. It's wider than the ruler by
   that thumb, so that the two line up. */
.ruler input { position: absolute; inset: 0 -8px; width: calc(100% + 16px); max-width: none; height: 100%; margin: 0; opacity: 0; cursor: ew-resize }
.ruler:has(:focus-visible) { outline: 2px solid var(--ring) }

.overlay { position: absolute; inset: 26px 0 0 var(--names); pointer-events: none }
.overlay div { position: absolute; inset-block: 0; translate: -1px }
.tower-falls { border-left: 2px dashed var(--gold) }
.playhead { z-index: 2; border-left: 2px solid var(--foreground) }
.playhead::before { content: ""; position: absolute; top: -20px; left: -7px; width: 12px; height: 22px; border-radius: 4px 4px 7px 7px; background: var(--foreground) }

@media (max-width: 700px) {
  .timeline { --names: 3.6rem; padding-inline: 10px }
  .ruler span:nth-of-type(even) { color: transparent }
}
