.timeline { --names: 4.6rem; padding: 10px 16px 12px }
header { display: flex; flex-wrap: wrap; align-items: center; justify-content: space-between; gap: 8px 16px }
.nothing { margin: 0; padding: 36px 0; text-align: center; color: var(--muted-foreground) }

.lanes { position: relative; margin-top: 8px }
ol { position: relative; margin: 0; padding: 0; list-style: none }

.ruler { position: relative; height: 26px; margin-left: var(--names); border-radius: 6px 6px 0 0; background: var(--muted) }

.ruler span {
  position: absolute;
  bottom: 0;
  padding: 0 0 3px 9px;
  border-left: 1px solid var(--muted-foreground);
  color: var(--muted-foreground);
  font-size: 0.72rem;
  line-height: 1;
  white-space: nowrap;
}

/* The slider is wider than the ruler by its thumb, so that the thumb's middle is on the playhead. */
.ruler input {
  position: absolute;
  inset: 0 -7px;
  z-index: 2;
  width: calc(100% + 14px);
  max-width: none;
  height: 100%;
  margin: 0;
  appearance: none;
  background: none;
  cursor: ew-resize;
}

.ruler input::-webkit-slider-runnable-track { height: 100%; background: none }
.ruler input::-moz-range-track { background: none }
.ruler input::-webkit-slider-thumb { appearance: none; width: 14px; height: 26px; margin: 0; border: 0; border-radius: 4px 4px 9px 9px; background: var(--foreground) }
.ruler input::-moz-range-thumb { width: 14px; height: 26px; border: 0; border-radius: 4px 4px 9px 9px; background: var(--foreground) }

.overlay { overflow: hidden; position: absolute; inset: 26px 0 0 var(--names); pointer-events: none }
.overlay div { position: absolute; inset-block: 0; translate: -1px }
.finale { border-left: 2px dashed var(--gold) }
.playhead { border-left: 2px solid var(--foreground) }
