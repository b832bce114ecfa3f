.saving { width: min(62rem, 100vw - 2rem); max-width: none }

.halves {
  display: grid;
  grid-template-columns: 3fr 2fr;
  align-items: center;
  gap: 1rem 2rem;
}

figure { margin: 0 }
figcaption { margin-top: 0.8rem; text-align: center }

small { display: block }

@media (max-width: 50rem) {
  .halves { grid-template-columns: 1fr }
}
