.toolbar { --gap: .5rem 1rem; align-items: center }
.rules { max-width: none; font-size: .85rem }

/* The scroll sign lies over this, and its words go in the margin. */
.table-frame { position: relative; isolation: isolate; min-width: 0; margin-top: 1.5rem }

/* The gradebook scrolls in a box of its own, so that its headings and its names stay in sight. */
:global(main):has(.gradebook) { max-width: none }
.gradebook { margin-inline: 0; padding-inline: 0; font-size: .9rem }
.gradebook :global(tbody :is(th, td)) { padding-block: .25rem }
.gradebook :global(thead th) { vertical-align: bottom }
.gradebook :global(tr > :last-child) { padding-inline-end: 1em }  /* or the last title would overhang, and scroll */
@media screen {
  .gradebook { max-height: max(20rem, 100dvh - var(--look-bars) - 15rem) }
}
