@import "stet/look";

/* A newspaper: black ink on newsprint, with one spot color that's kept for what needs attention. */
@palette { color: #b3321c; gray: warm; buttons: ink }

:root {
  --radius: 2px;
  --font-serif: "Iowan Old Style", Charter, Georgia, "Liberation Serif", serif;
  --font-sans: "Franklin Gothic Book", "Libre Franklin", "Helvetica Neue", "Liberation Sans", Arial, sans-serif;
  --font-heading: var(--font-serif);
  --ink: #1c1a17;
  --faded-ink: #625c52;
  --hairline: #d6cfbf;
  --pale: #f3e6cf;
  --spot: #b3321c;
  --background: light-dark(#faf7f0, #1c1a17);
  --secondary: light-dark(#eee8da, #262320);
  --ring: light-dark(#1f62a8, #4f8fd6);
}

/* Without `only`, a browser that darkens sites would turn the paper the color of the ink. */
html.light { color-scheme: only light }

/* High contrast drops backgrounds, which is what ink is. So a drawing keeps its colors and its paper. */
@media (forced-colors: active) {
  .drawing { forced-color-adjust: none; background-color: var(--background); box-shadow: 0 0 0 3px var(--background); color: var(--ink) }
}

/* A name can be one word that's wider than a phone, and would otherwise stretch whatever it's in. */
h1, h2, h3, p, form, dialog { overflow-wrap: anywhere }

h1 { font-size: clamp(1.9rem, 4.6vw, 3.1rem); font-weight: 700; line-height: 1.06; letter-spacing: -0.015em }
h2, h3 { font-family: var(--font-serif); font-weight: 700 }
h2 { font-size: 1.45rem }

.sheet-of-paper { max-width: 72rem; margin-inline: auto; padding: 0 clamp(1rem, 4vw, 2.5rem) 4rem }
.masthead { padding-block: 1.1rem 0.6rem; border-bottom: 4px double var(--ink); text-align: center }
.masthead a { color: var(--ink); font: 700 clamp(1.4rem, 4vw, 2.3rem) / 1.1 var(--font-serif); font-variant: small-caps; letter-spacing: 0.02em; text-decoration: none }

.sections, .whoami { display: flex; flex-wrap: wrap; align-items: center; gap: 0 1.1rem }
.sections { margin-bottom: 1.5rem; border-bottom: 1px solid var(--ink); font-size: 0.875rem }
.sections a, .sections button { padding-block: 0.6rem; color: var(--ink); font-size: inherit; font-weight: 400; text-decoration: none; overflow-wrap: anywhere }
.sections a:hover, .sections button:hover { color: var(--spot) }
.sections a[aria-current] { font-weight: 700 }
.whoami { margin-inline-start: auto }

@media print {
  .sections { display: none }
}

.standfirst { max-width: 46rem; color: var(--faded-ink); font: 1.2rem / 1.4 var(--font-serif) }
.short-form { max-width: 28rem }
.entrance { max-width: 28rem; margin: 2rem auto; --gap: 1.5rem }
.entrance h1 { font-size: 1.9rem }

.sign-in { width: 100%; max-width: 24rem; margin-inline: auto }
.signed-out { visibility: hidden }
.sign-in-again { width: 26rem; border: 0; background: none; box-shadow: none }
.sign-in-again[open] { display: grid; gap: 1rem }
.sign-in-again > .row { order: -1 }
.sign-in-again::backdrop { background: var(--background) }
