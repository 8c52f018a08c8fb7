.term { scroll-margin-top: 5rem }
.term-mark { margin-inline-end: .25rem; font: 600 2.4rem/1 var(--font-heading) }
.left-out { padding-top: .75rem; border-top: 1px solid var(--border); overflow-wrap: anywhere }
.left-out p { margin: 0; font-size: .9rem }
.left-out ul { margin: .25rem 0 0; padding-inline-start: 1.25rem }
