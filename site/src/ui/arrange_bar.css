#arrange-bar {
  container-type: inline-size;
  display: flex;
  align-items: stretch;
  justify-content: center;
  gap: 0.4rem;
  margin: 0.2rem 0 -0.5rem;
  outline: none;
}

p {
  flex: 0 0 9.5rem;
  align-self: center;
  margin: 0 0.4rem 0 0;
  font-size: 12px;
  line-height: 1.3;
  text-align: end;
}

.group {
  display: flex;
  padding: 2px;
  border: 1px solid var(--border);
  border-radius: 10px;
  background: var(--background);
}

button {
  flex: auto;
  flex-direction: column;
  justify-content: start;
  gap: 0.2rem;
  height: auto;
  padding: 0.35rem 0.5rem 0.25rem;
  font-size: 12px;
  line-height: 1.2;
  white-space: normal;
}

button :global(svg) { flex: none; width: 17px; height: 17px }

/* A second row would take its height from the card, so the words beside the buttons go first. */
@media (min-width: 36.01rem) {
  @container (max-width: 55rem) {
    p { position: absolute; width: 1px; height: 1px; overflow: hidden; clip-path: inset(50%) }
  }
}

@media (max-width: 36rem) {
  #arrange-bar { display: grid; grid-template-columns: 1fr 1fr; justify-content: stretch }
  p { margin-left: 0.3rem; text-align: start }
  .group + .group { grid-column: 1 / -1 }
  button { flex: 1; padding-inline: 0.1rem }
}
