.transport { align-items: center }

.play {
  width: 6rem;
  border-color: transparent;
  border-radius: 99px;
  background: var(--foreground);
  color: var(--background);
}

.clock {
  min-width: 7rem;
  font-variant-numeric: tabular-nums;
  white-space: nowrap;
}
