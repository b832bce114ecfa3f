#timeline {
  height: 9rem;
  padding: 0 12px;
  overflow: auto hidden;
  scrollbar-width: thin;
}

.no-clips {
  display: grid;
  place-items: center;
  height: 8rem;
  margin: 0;
  border: 1px dashed var(--border);
  border-radius: var(--radius);
}

.lanes { position: relative }

.ruler {
  position: relative;
  height: 28px;
  margin-bottom: 6px;
  border-radius: 4px;
  background: var(--muted);
}

.ruler:has(:focus-visible) { outline: 2px solid var(--ring); outline-offset: -2px }

.ruler span {
  position: absolute;
  bottom: 0;
  padding-left: 4px;
  border-left: 1px solid;
  color: var(--muted-foreground);
  font-size: 11px;
}

.ruler input {
  position: absolute;
  inset: 0;
  width: 100%;
  height: 100%;
  min-height: 0;
  margin: 0;
  padding: 0;
  appearance: none;
  opacity: 0;
  cursor: ew-resize;
}

/* With a thumb this thin, the slider's values line up with the ruler. */
.ruler input::-webkit-slider-thumb { appearance: none; width: 1px; border: 0 }
.ruler input::-moz-range-thumb { width: 1px; border: 0 }

.playhead {
  position: absolute;
  inset-block: 0 -4px;
  z-index: 2;
  width: 2px;
  margin-left: -1px;
  background: var(--primary-text);
  pointer-events: none;
}

.playhead::before {
  content: "";
  position: absolute;
  left: -6px;
  width: 14px;
  height: 14px;
  background: inherit;
  clip-path: polygon(0 0, 100% 0, 100% 55%, 50% 100%, 0 55%);
}

/* The rows have no spacing or edges of their own, so that they line up with the ruler. */
#timeline .clips { flex-wrap: nowrap; gap: 0; margin: 0; padding: 0 }

#timeline :global(.sortable-row) {
  position: relative;
  flex: none;
  gap: 0;
  min-width: 0;
  padding: 0;
  border: 0;
  background: none;
}

#timeline :global(.sortable-handle) {
  position: absolute;
  inset: auto 1px 0 auto;
  z-index: 1;
  width: min(100%, 12px);
  min-width: 0;
  height: 24px;
  min-height: 0;
  margin: 0;
  padding: 6px 0;
  opacity: 0;
}

#timeline :global(.sortable-row:is(:hover, :focus-within, :has(.current)) .sortable-handle) {
  opacity: 1;
}

.word-0 { --hue: 10 }
.word-1 { --hue: 85 }
.word-2 { --hue: 160 }
.word-3 { --hue: 245 }
.word-4 { --hue: 315 }

.slot {
  --accent: light-dark(oklch(0.5 0.11 var(--hue)), oklch(0.8 0.1 var(--hue)));
  display: flex;
  height: 92px;
}

.lift {
  align-self: end;
  height: 16px;
  border-top: 1.5px dotted var(--muted-foreground);
  border-radius: 50% 50% 0 0 / 100% 100% 0 0;
}

/* A border would make a short clip wider than its time, so the edge is an outline. */
.clip {
  position: relative;
  overflow: hidden;
  border-radius: 6px;
  outline: 1px solid color-mix(in srgb, var(--accent) 35%, transparent);
  outline-offset: -1px;
  background: light-dark(oklch(0.95 0.03 var(--hue)), oklch(0.3 0.04 var(--hue)));
}

.current .clip { outline: 2px solid var(--accent); outline-offset: -2px }

.selected .clip { box-shadow: 0 0 0 1px var(--background), 0 0 0 3.5px var(--selection) }

.clip svg { position: absolute }
.speed { inset: auto 0 0; width: 100%; height: 50px; fill: var(--accent); opacity: 0.3 }

.thumbnail {
  inset: 8px 8% auto;
  width: 84%;
  height: 46px;
  overflow: visible;
  fill: none;
  stroke: var(--foreground);
  stroke-width: 1.8;
  stroke-linecap: round;
  stroke-linejoin: round;
}

.thumbnail path { vector-effect: non-scaling-stroke }
