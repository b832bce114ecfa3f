.preview :global(.unwritten) { display: none }
