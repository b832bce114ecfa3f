.toolbar { --gap: 0.5rem }

.toolbar > [aria-pressed=true] {
  background: var(--background);
  box-shadow: inset 0 0 0 1px;
  color: var(--primary-text);
}

.invitation {
  border: 1px solid var(--primary-text);
  background: var(--background);
  color: var(--primary-text);
  font-weight: 600;
}

/* Arranging the sample shortens this part, which mustn't move the buttons from under a finger. */
@media (max-width: 36rem) {
  .arranging .end { flex-basis: 100%; justify-content: end }
}
