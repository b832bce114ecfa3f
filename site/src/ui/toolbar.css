.toolbar { --gap: 0.5rem }

.invitation {
  border-color: var(--primary-text);
  color: var(--primary-text);
  font-weight: 600;
}
