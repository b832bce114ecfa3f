.offer {
  display: grid;
  gap: 0.45rem;
  padding: 0.8rem 0.9rem 0.9rem;
  border-radius: 10px;
  background: color-mix(in srgb, var(--primary) 10%, var(--background));
}

p { margin: 0 }

button {
  margin-top: 0.2rem;
  border: 1px solid var(--primary-text);
  background: var(--background);
  color: var(--primary-text);
}

.early { font-weight: 600 }

.settled { display: grid; grid-template-columns: auto 1fr; gap: 0.5rem }

.offered { stroke: #e0567f; stroke-width: 170; opacity: 0.4 }
