.toolbar { --gap: .5rem 1rem; align-items: center }
.drops { display: flex; align-items: center; gap: .5rem; white-space: nowrap }
.drop-rule { flex: 1 1 20rem; max-width: 36rem }
.rules { max-width: none; font-size: .85rem }

/* This shades the table's right edge, and its words are in the gap above, so that nothing moves. */
.table-frame { position: relative; isolation: isolate; min-width: 0; margin-top: 1.5rem }
.more-to-right {
  position: absolute;
  inset: 0 0 0 auto;
  z-index: 10;
  width: 2rem;
  background: linear-gradient(to right, transparent, color-mix(in srgb, var(--primary) 30%, transparent));
  pointer-events: none;
}
.more-to-right small { position: absolute; inset: auto 0 100% auto; display: flex; align-items: center; gap: .25rem; color: var(--primary-text); font-weight: 600; white-space: nowrap }
@media (forced-colors: active) {
  .more-to-right { border-right: 3px dashed }
}
@media print {
  .more-to-right { display: none }
}

.quiz-heading { padding-bottom: .35rem; text-align: end; vertical-align: bottom }
.quiz-heading small { display: block; font-weight: 400; white-space: nowrap }
.quiz-heading a {
  display: -webkit-box;
  width: max-content;
  max-width: 9rem;
  margin-inline: auto -1em;
  padding-inline-end: 1em;  /* for the dots that end a long title */
  overflow: hidden;
  color: var(--foreground);
  white-space: normal;
  overflow-wrap: anywhere;
  -webkit-box-orient: vertical;
  -webkit-line-clamp: 2;
}

/* The names stay in sight, so a long one wraps and leaves room for the rest. */
.student { display: grid; width: max-content; max-width: min(16rem, 36vw); line-height: 1.25; white-space: normal; overflow-wrap: anywhere }
.student a { justify-self: start; font-weight: 600 }
.student small { color: var(--muted-foreground); font-size: .75rem }

.entry { display: block; color: inherit; text-decoration: none }
.entry small { display: block; color: var(--primary-text); font-size: .75rem; font-style: normal; line-height: 1 }
.entry:hover { text-decoration: underline }
.missed { color: var(--wrong) }
.left-out { color: var(--muted-foreground); font-style: italic }

/* On paper, the printout takes the table's place. Its words wrap, so that none is cut. */
.printout { display: none }
@media print {
  .table-frame:has(+ .printout) { display: none }
  .printout { display: block }
  .printout :global(table) { width: 100%; margin-bottom: 2rem; table-layout: fixed }
  .printout :global(tr) { break-inside: avoid }
  .printout :global(th), .printout :global(td) { padding: .2rem; font-size: 9pt; line-height: 1.2; white-space: normal; overflow-wrap: anywhere }
  .printout :global(thead th) { vertical-align: bottom }
  .printout :global(thead th:first-child) { width: 11rem }
  .printout .student { width: auto; max-width: none }
  .printout .quiz-heading a { display: block; width: auto; max-width: none; margin: 0; padding: 0; text-decoration: none }
  .printout .quiz-heading small { font-size: inherit; white-space: normal }
}
