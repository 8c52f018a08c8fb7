.toolbar { --gap: .5rem 1rem; align-items: center }
.drops { display: flex; align-items: center; gap: .5rem; white-space: nowrap }
.drop-rule { flex: 1 1 20rem; max-width: 36rem }
.rules { max-width: none; font-size: .85rem }

/* This shades the table's right edge, and its words are in the gap above, so that nothing moves. */
.table-frame { position: relative; isolation: isolate; min-width: 0; margin-top: 1.5rem }
.more-to-right {
  position: absolute;
  inset: 0 0 0 auto;
  z-index: 10;
  width: 2rem;
  background: linear-gradient(to right, transparent, color-mix(in srgb, var(--primary) 30%, transparent));
  pointer-events: none;
}
.more-to-right small { position: absolute; inset: auto 0 100% auto; display: flex; align-items: center; gap: .25rem; color: var(--primary-text); font-weight: 600; white-space: nowrap }
@media (forced-colors: active) {
  .more-to-right { border-right: 3px dashed }
}
@media print {
  .more-to-right { display: none }
}

/* The gradebook scrolls in a box of its own, so that its headings and its names stay in sight. */
:global(main):has(.gradebook) { max-width: none }
.gradebook { margin-inline: 0; padding-inline: 0; font-size: .9rem }
.gradebook :global(tbody :is(th, td)) { padding-block: .25rem }
.gradebook :global(thead th) { vertical-align: bottom }
.gradebook :global(tr > :last-child) { padding-inline-end: 1em }  /* or the last title would overhang, and scroll */
@media screen {
  .gradebook { max-height: max(20rem, 100dvh - var(--look-bars) - 15rem) }
}
