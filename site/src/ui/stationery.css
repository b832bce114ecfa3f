.papers {
  display: grid;
  grid-template-columns: repeat(3, 1fr);
  gap: 0.6rem;
}

.papers button {
  aspect-ratio: 5 / 3;
  justify-content: center;
  border: 1px solid var(--border);
  border-radius: 4px;
  font: italic 1.1rem var(--font-heading);
  text-align: center;
}

.papers [aria-pressed=true] { box-shadow: 0 0 0 2px var(--background), 0 0 0 4px var(--primary-text) }

.segmented { display: flex; width: 100% }
.segmented button { flex: 1 }
