.quiz-heading { padding-bottom: .35rem; text-align: end; vertical-align: bottom }
.quiz-heading small { display: block; font-weight: 400; white-space: nowrap }
.quiz-heading a {
  display: -webkit-box;
  width: max-content;
  max-width: 9rem;
  margin-inline: auto -1em;
  padding-inline-end: 1em;  /* for the dots that end a long title */
  overflow: hidden;
  color: var(--foreground);
  white-space: normal;
  overflow-wrap: anywhere;
  -webkit-box-orient: vertical;
  -webkit-line-clamp: 2;
}

/* The names stay in sight, so a long one wraps and leaves room for the rest. */
.student { display: grid; width: max-content; max-width: min(16rem, 36vw); line-height: 1.25; white-space: normal; overflow-wrap: anywhere }
.student a { justify-self: start; font-weight: 600 }
.student small { color: var(--muted-foreground); font-size: .75rem }

.entry { display: block; color: inherit; text-decoration: none }
.entry small { display: block; color: var(--primary-text); font-size: .75rem; font-style: normal; line-height: 1 }
.entry:hover { text-decoration: underline }
.missed { color: var(--wrong) }
.left-out { color: var(--muted-foreground); font-style: italic }
