@import "stet/look";

@palette { color: #8c2f4b; gray: warm }

:root {
  --font-size: 14px;
  --font-heading: "Iowan Old Style", Palatino, Georgia, serif;
  --desk: light-dark(#ebe3da, #191514);
  --selection: #3b8be0;
}

.editor {
  display: grid;
  grid-template:
    "top top" auto
    "desk side" minmax(0, 1fr)
    "track track" auto / minmax(0, 1fr) 20rem;
  height: 100dvh;
  min-height: 36rem;
}

.top-bar {
  grid-area: top;
  display: flex;
  align-items: center;
  gap: 0.25rem;
  padding: 0.5rem 1rem;
  border-bottom: 1px solid var(--border);
}

.top-bar h1 {
  margin: 0 0.6rem 0 0;
  color: var(--primary-text);
  font: italic 600 1.6rem var(--font-heading);
}

.top-bar p { margin: 0.3rem 0 0 }
.top-bar .end { margin-inline-start: auto }

.desk {
  grid-area: desk;
  display: flex;
  flex-direction: column;
  gap: 0.6rem;
  padding: 0.6rem 1rem 1.1rem;
  background: var(--desk);
}

.desk .stage { flex: 1 }

.paper {
  aspect-ratio: 5 / 3;
  border-radius: 3px;
  box-shadow: 0 1px 3px #2b170b30, 0 14px 30px -12px #2b170b55;
  fill: none;
  stroke-linecap: round;
  stroke-linejoin: round;
}

.track-panel {
  grid-area: track;
  display: grid;
  grid-template-columns: minmax(0, 1fr);
  gap: 0.4rem;
  padding: 0.6rem 1rem 0.2rem;
  border-top: 1px solid var(--border);
}

.side-panel {
  grid-area: side;
  display: flex;
  flex-direction: column;
  gap: 0.8rem;
  padding: 0.5rem 1rem 1rem;
  overflow-y: auto;
  border-left: 1px solid var(--border);
}

.side-panel > * { flex: none }
.side-panel h2 { margin: 0; font-size: 1.2rem }

.figure {
  min-width: 2.4rem;
  color: var(--muted-foreground);
  font-variant-numeric: tabular-nums;
  text-align: end;
}

.inline-slider { display: flex; align-items: center; gap: 0.5rem }
.inline-slider + .inline-slider { margin-left: 1rem }
.inline-slider input { width: 7rem }

/* In a short window, the side panel needs the whole height to show the offer. */
@media (max-height: 49rem) {
  .editor { grid-template-areas: "top top" "desk side" "track side" }
}

/* On a phone, either way up, the card takes the whole width and the page scrolls. */
@media (max-width: 50rem), (max-height: 32rem) {
  .editor {
    grid-template: "top" "desk" "track" "side" 1fr / minmax(0, 1fr);
    height: auto;
  }

  .desk { padding-inline: 0.6rem }
  .desk .stage { flex: none; width: 100%; aspect-ratio: 5 / 3; max-height: 85svh }
  .side-panel { border-left: 0 }
  .inline-slider input { width: 5rem }
}
