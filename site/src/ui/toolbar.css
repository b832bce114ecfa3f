.toolbar { --gap: 0.5rem }

.invitation {
  border: 1px solid var(--primary-text);
  background: var(--background);
  color: var(--primary-text);
  font-weight: 600;
}
