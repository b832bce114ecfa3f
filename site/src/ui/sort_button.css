/* The line sets it apart from the buttons above, which are for one clip. */
.sorting { display: grid; padding-top: 0.7rem; border-top: 1px solid var(--border) }
