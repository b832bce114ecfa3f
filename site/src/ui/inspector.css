.inspector { display: grid; gap: 0.6rem }

hgroup p { margin: 0; font-variant-numeric: tabular-nums }

label { grid-template-columns: 1fr auto; gap: 0 }
label input { grid-column: 1 / -1; width: 100% }

.buttons {
  display: grid;
  grid-template-columns: repeat(3, 1fr);
  gap: 0.35rem;
}

.buttons button { padding-inline: 0.3rem; gap: 0.3rem }

ol { display: grid; gap: 0.6rem; margin: 0; padding-left: 1.2rem }
