#arrange-bar {
  display: flex;
  flex-wrap: wrap;
  align-items: center;
  justify-content: center;
  gap: 0.35rem;
  margin: 0.2rem 0 -0.5rem;
  outline: none;
}

p { flex: 1 1 8.5rem; max-width: 11rem; margin: 0; font-size: 12px; line-height: 1.3 }

.group {
  display: flex;
  padding: 2px;
  border-radius: 10px;
  background: var(--background);
  box-shadow: 0 1px 2px #2b170b22;
}

button {
  flex: auto;
  flex-direction: column;
  gap: 0.2rem;
  height: auto;
  padding: 0.35rem 0.5rem 0.25rem;
  font-size: 12px;
  line-height: 1.2;
  white-space: nowrap;
}

button :global(svg) { width: 17px; height: 17px }
