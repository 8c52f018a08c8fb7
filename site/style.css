@import "stet/look";

@palette { color: #4f46c8; gray: warm }

:root {
  --radius: 10px;
  --font-size: 16px;
  --font-heading: "Iowan Old Style", Charter, "Bitstream Charter", Georgia, serif;
}

h1, h2, h3 { overflow-wrap: anywhere }
.shell > main { width: 100%; max-width: 68rem; margin-inline: auto }

.tiles {
  display: grid;
  grid-template-columns: repeat(auto-fill, minmax(min(18rem, 100%), 1fr));
  gap: 1rem;
  padding: 0;
  list-style: none;
}

.with-aside { display: grid; gap: 1.5rem; align-items: start; grid-template-columns: minmax(0, 1fr) }
@media (min-width: 56rem) {
  .with-aside { grid-template-columns: minmax(0, 1fr) 22rem }
}

.form-dialog { width: 30rem }
.form-dialog > h2 { margin-bottom: 1rem }

/* Classes */
.class-card { display: grid; align-content: end; gap: .25rem; color: inherit; text-decoration: none }
.class-card:hover { border-color: var(--primary) }
.class-card > svg { width: 2rem; height: 2rem; margin-bottom: .75rem; color: var(--primary-text) }
.join-class { border-style: dashed; background: none; box-shadow: none }
.class-code { font: 700 2rem/1 ui-monospace, monospace; letter-spacing: .08em; color: var(--primary-text) }
.roster b { font-weight: 500 }

/* Signing in */
.sign-in { width: 100%; max-width: 24rem; margin-inline: auto }
.signed-out { visibility: hidden }
.sign-in-again { width: 26rem; border: 0; background: none; box-shadow: none }
.sign-in-again[open] { display: grid; gap: 1rem }
.sign-in-again > .row { order: -1 }
.sign-in-again::backdrop { background: var(--background) }
fieldset[name=code] { display: contents }
