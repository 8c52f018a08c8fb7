/* On paper, the printout takes the place of the screen's table. Its words wrap, so that none is cut. */
.printout { display: none }
@media print {
  :global(*):has(+ .printout) { display: none }
  .printout { display: block }
  .printout :global(table) { width: 100%; margin-bottom: 2rem; table-layout: fixed }
  .printout :global(tr) { break-inside: avoid }
  .printout :global(th), .printout :global(td) { padding: .2rem; font-size: 9pt; line-height: 1.2; white-space: normal; overflow-wrap: anywhere }
  .printout :global(thead th) { vertical-align: bottom }
  .printout :global(thead th:first-child) { width: 11rem }
  .printout :global(.student) { width: auto; max-width: none }
  .printout :global(.quiz-heading a) { display: block; width: auto; max-width: none; margin: 0; padding: 0; text-decoration: none }
  .printout :global(.quiz-heading small) { font-size: inherit; white-space: normal }
}
