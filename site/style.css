@import "stet/look";

@palette { color: #4f46c8; gray: warm }

:root {
  --radius: 10px;
  --font-size: 16px;
  --deep: #2f2a7d;
  --right: light-dark(#0b7a66, #4cc9ae);
  --wrong: light-dark(#c8391c, #ff8a6b);
  --font-heading: "Iowan Old Style", Charter, "Bitstream Charter", Georgia, serif;
}

h1, h2, h3 { overflow-wrap: anywhere }
.alert, .choice, .choices, .levels, .empty { max-width: none }

.tiles {
  display: grid;
  grid-template-columns: repeat(auto-fill, minmax(min(18rem, 100%), 1fr));
  gap: 1rem;
  padding: 0;
  list-style: none;
}

.with-aside { display: grid; gap: 1.5rem; align-items: start; grid-template-columns: minmax(0, 1fr) }
@media (min-width: 56rem) {
  .with-aside { grid-template-columns: minmax(0, 1fr) 22rem }
}

.sticky { position: sticky; top: 5rem }

.form-dialog { width: 30rem }
.form-dialog.roomy { width: 42rem; max-width: calc(100vw - 2rem) }
.form-dialog > h2 { margin-bottom: 1rem }
.stage-dialog { width: 30rem }
.stage-dialog[open] { display: grid; gap: .75rem }
.stage-dialog > *, .stage-dialog .alert > * { margin-block: 0 }
.stage-dialog .alert { display: grid; gap: .35rem; overflow-wrap: anywhere }

/* Classes */
.class-card { display: grid; align-content: end; gap: .25rem; color: inherit; text-decoration: none }
.class-card:hover { border-color: var(--primary) }
.class-card > svg { width: 2rem; height: 2rem; margin-bottom: .75rem; color: var(--primary-text) }
.join-class { border-style: dashed; background: none; box-shadow: none }
.class-code { font: 700 2rem/1 ui-monospace, monospace; letter-spacing: .08em; color: var(--primary-text) }
.roster b { font-weight: 500 }
.roster .email { white-space: normal; overflow-wrap: anywhere }

/* Quizzes */
.back { display: inline-flex; align-items: center; gap: .35rem; margin-bottom: .35rem; text-decoration: none }
#quiz-header { align-items: end; scroll-margin-top: 8rem }
.quiz-row { display: grid; grid-template-columns: 1fr auto auto; align-items: center; gap: .5rem 1rem; color: inherit; text-decoration: none }
.quiz-row:hover { border-color: var(--primary) }
.quiz-row > div { display: grid; gap: .5rem }
.quiz-row :is(h3, p), .class-card :is(h2, p) { margin: 0 }
@media (max-width: 36rem) {
  .quiz-row > div { grid-column: span 3 }
  .quiz-row > .standing { grid-column: span 2 }
  .stats { grid-template-columns: repeat(3, 1fr); gap: .75rem }
  .stats dd { font-size: 1.4rem }
}
.quiz-row.is-open { border-color: var(--primary); background: color-mix(in srgb, var(--primary) 6%, var(--card)) }
.quiz-row h3, .class-card h2, .standing b { font: 600 1.35rem/1.25 var(--font-heading) }

/* Questions. Their spacing can matter, as it does in code, so it's shown as it was typed. */
.question-top { display: flex; align-items: start; gap: .25rem }
.prompt { flex: 1; font: 600 1.2rem/1.35 var(--font-heading); white-space: pre-wrap; text-wrap-style: auto; overflow-wrap: anywhere }
.choice { display: flex; align-items: center; gap: .7rem; margin: 0; padding: .45rem .6rem; border-radius: var(--radius) }
.choice-text { flex: 1; min-width: 0; white-space: pre-wrap; overflow-wrap: anywhere }
.letter {
  display: grid;
  flex: none;
  place-items: center;
  width: 1.7rem;
  height: 1.7rem;
  border-radius: 50%;
  background: var(--muted);
  font-size: .8rem;
  font-weight: 600;
}
.choice.right { background: color-mix(in srgb, var(--right) 11%, transparent) }
.choice.right .letter { background: var(--right); color: var(--card) }
.explanation {
  margin-top: .4rem;
  padding-inline-start: .8rem;
  border-inline-start: 3px solid var(--border);
  color: var(--muted-foreground);
  white-space: pre-wrap;
  overflow-wrap: anywhere;
}

/* Confidence and points */
.level { display: inline-flex; align-items: baseline; gap: .45em; font-weight: 600; white-space: nowrap }
.meter { display: inline-flex; align-items: end; gap: 2px; height: .8em }
.meter i { width: .22em; height: 40%; border-radius: 1px; background: var(--meter, var(--primary-text)); opacity: .25 }
.meter i:nth-child(2) { height: 70% }
.meter i:nth-child(3) { height: 100% }
.meter i.lit { opacity: 1 }
.stake { font-size: .85rem; font-weight: 400 }
.points { display: grid; gap: .9rem; margin: 0; padding: 0 }
.points li { display: flex; flex-wrap: wrap; align-items: baseline; justify-content: space-between; gap: 0 .5rem }
.points small { flex-basis: 100% }
.stake-fields { display: grid; grid-template-columns: 7rem 1fr 1fr; gap: .75rem }
.stake-fields > .level { margin-top: 2.1rem }
.preview { padding: 1rem; border-radius: var(--radius); background: var(--muted) }

/* Writing questions */
.script { display: grid; gap: 1rem; counter-reset: question }
.script > li { align-items: start; padding: 1rem; border-radius: 1rem }
.written { flex: 1; display: grid; gap: .2rem; min-width: 0 }
.written .prompt::before { counter-increment: question; content: counter(question) ". " }
.choice-fields { display: grid; gap: .5rem }
.choice-fields > div { display: grid; grid-template-columns: auto minmax(0, 1fr) auto; align-items: center; gap: .6rem }
.choice-fields textarea { display: block; width: 100%; min-height: 0 }
.choice-fields > .link { justify-self: start }
.field-error { white-space: pre-wrap }  /* It may quote what another device has saved. */

/* Answering. Each option is a label, with its radio button stretched invisibly over it. */
.question.unrated { border-color: var(--warning) }
.choices { display: grid; gap: .4rem }
.levels { display: grid; grid-template-columns: repeat(3, 1fr); gap: .4rem }
.levels:disabled .option { opacity: .55 }
.levels .option { display: flex; flex-direction: column; align-items: center; gap: .1rem; padding-inline: .2rem; text-align: center }
@media (max-width: 36rem) {
  .levels .level { font-size: .85rem }
  .levels .stake span { display: block }
}
.option {
  position: relative;
  padding: .55rem .6rem;
  border: 1px solid var(--border);
  border-radius: var(--radius);
  font-size: 1rem;
  font-weight: 400;
}
.option input { position: absolute; inset: 0; width: 100%; height: 100%; margin: 0; opacity: 0 }
.option:has(:enabled):hover { border-color: var(--primary) }
.option:has(:focus-visible) { outline: 2px solid var(--ring); outline-offset: 2px }
.option:has(:checked) { border-color: var(--primary); background: color-mix(in srgb, var(--primary) 10%, transparent) }
.option:has(:checked) .letter, .levels .option:has(:checked) {
  --meter: currentColor;
  background: var(--primary);
  color: var(--primary-foreground);
}
.saving { min-height: 1.5rem; font-size: .9rem }
.saving span { display: inline-flex; align-items: center; gap: .3rem }

.class-progress { display: grid; grid-template-columns: repeat(auto-fill, minmax(12rem, 1fr)); gap: 1rem 1.5rem; padding: 0 }
.class-progress li { display: grid; grid-template-columns: 1fr auto; align-items: baseline; gap: .25rem; overflow-wrap: anywhere }
.class-progress progress { grid-column: span 2 }

/* Results. The figures share a row of the grid, so they stay level when a label wraps. */
.stats > div { display: grid; grid-row: span 2; grid-template-rows: subgrid; row-gap: .15rem }
.summary { display: grid; gap: 1rem }
@media (min-width: 48rem) {
  .summary { grid-template-columns: 20rem minmax(0, 1fr) }
}
.score-card { display: grid; align-content: space-between; gap: 1rem; border: 0; background: var(--deep); color: #fff }
.score-card h2, .score-card dt { color: inherit }
.score { font: 600 4.5rem/1 var(--font-heading) }
.score-card dl { display: block }
.score-card dl > div { display: flex; align-items: baseline; justify-content: space-between; padding-block: .5rem; border-top: 1px solid #fff3 }
.score-card dd { margin: 0; font-weight: 600 }
.rethink { display: flex; flex-wrap: wrap; gap: .25rem 1rem }

.scored { display: grid; gap: .75rem 1.5rem; scroll-margin-top: 5rem; break-inside: avoid }
.scored-body { display: grid; align-content: start; gap: .25rem }
.scored-body > .prompt { margin-bottom: .35rem }
.outcome { --meter: currentColor; display: flex; align-items: baseline; gap: .25rem .75rem }
.outcome > b { font: 600 2.4rem/1 var(--font-heading) }
@media (min-width: 48rem) {
  .scored { grid-template-columns: 6.75rem minmax(0, 1fr) }
  .outcome { flex-direction: column }
  .outcome .level { display: flex }
}
.firm-mistake { border-color: var(--wrong) }
.choice.wrong { background: color-mix(in srgb, var(--wrong) 10%, transparent) }
.choice.wrong .letter { background: var(--wrong); color: var(--card) }

/* Signing in */
.sign-in { width: 100%; max-width: 24rem; margin-inline: auto }
.signed-out { visibility: hidden }
.sign-in-again { width: 26rem; border: 0; background: none; box-shadow: none }
.sign-in-again[open] { display: grid; gap: 1rem }
.sign-in-again > .row { order: -1 }
.sign-in-again::backdrop { background: var(--background) }
fieldset[name=code] { display: contents }

/* Paper doesn't scroll, so a long name or address wraps and leaves room for a table's last column. */
@media print {
  .flow tbody :is(th, td) { white-space: normal; overflow-wrap: anywhere }
}

/* A high-contrast theme replaces every fill and edge, so each cue needs a shape or one of its colors. */
@media (forced-colors: active) {
  .option:has(:checked) {
    --primary: Highlight;
    --primary-foreground: HighlightText;
    --ring: CanvasText;
    background: Highlight;
    color: HighlightText;
    forced-color-adjust: none;
  }
  .option:has(:checked) .letter { background: HighlightText; color: Highlight }
  .meter i { background: CanvasText }
  .option:has(:checked) .meter i { background: HighlightText }

  .choice.right { outline: 2px solid; outline-offset: -2px }
  .choice.wrong { outline: 2px dashed; outline-offset: -2px }
  .question.unrated { outline: 3px dashed }
  .firm-mistake, .quiz-row.is-open { border-width: 3px }
  .flow thead th { border-bottom: 1px solid }

  progress { height: .75rem; border: 1px solid CanvasText; background: Canvas }
  progress::-webkit-progress-bar { height: 100% }
  progress::-webkit-progress-value { height: 100%; background: Highlight }
  progress::-moz-progress-bar { background: Highlight }
}
