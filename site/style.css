@import "stet/look";
@import "./cards.css";
@import "./board.css";
@import "./chart.css";

/* Bottle green on warm paper, as in a parish register. */
@palette { color: #1f6146; gray: warm }

:root {
  --font-heading: "Iowan Old Style", "Palatino Linotype", Palatino, Georgia, "Liberation Serif", serif;
  --font-size: 16px;
  --radius: 8px;
  --background: light-dark(#faf7f0, #171614);
  --ledger: light-dark(#f1ebdd, #211f1c);
  --slip: light-dark(#fffefb, #2c2a26);
}

.brand { font-family: var(--font-heading); font-size: 1.2rem }
h1, h2, .exercises a, .given-away, .back { overflow-wrap: anywhere }
h1 { font-size: 2rem }
h2 { font-family: var(--font-heading); font-size: 1.4rem }

/* The look keeps a menu's items on one line, so a long name would push the rest out of view. */
[role=menuitem] { white-space: normal; overflow-wrap: anywhere }

/* Signing in */
.welcome {
  display: grid;
  grid-template-columns: repeat(auto-fit, minmax(min(100%, 22rem), 1fr));
  gap: 3rem;
  place-content: center;
  align-items: center;
  max-width: 66rem;
  min-height: 100dvh;
  margin-inline: auto;
  padding: 2rem 1.25rem;
}
.welcome h1 { font-size: clamp(2.25rem, 5vw, 3.25rem); line-height: 1.1 }
.welcome .person { max-width: 24rem }
.lede { font-size: 1.125rem; color: var(--muted-foreground) }
.sign-in { width: 100%; max-width: 24rem; margin-inline: auto }
.signed-out { visibility: hidden }
.sign-in-again { width: 26rem; border: 0; background: none; box-shadow: none }
.sign-in-again[open] { display: grid; gap: 1rem }
.sign-in-again > .row { order: -1 }
.sign-in-again::backdrop { background: var(--background) }
fieldset[name=code] { display: contents }

/* Classes */
.form-dialog { width: 40rem }
.form-dialog h2 { margin-bottom: 1rem }
.side-by-side { display: grid; grid-template-columns: 1fr 1fr; gap: 1rem; align-items: start }
.private { padding: 0.75rem 1rem 1rem; border: 1px dashed var(--input); border-radius: var(--radius) }
.private legend { margin: 0 -0.375rem; padding: 0 0.375rem }
.classes h2 a { color: inherit }
.join-code { display: grid; gap: 0.5rem; justify-items: center; text-align: center }
.join-code code { font-size: 1.75rem; letter-spacing: 0.08em; background: none }
.exercises a { font-family: var(--font-heading); font-size: 1.15rem; font-weight: 600 }
.address { display: block; overflow-wrap: anywhere; color: var(--muted-foreground) }

/* The look would cut off an average, or a mark that's beside a closing time. */
.students small, .exercises small { white-space: normal }
.columns > section:has(.students) { min-width: min(100%, 20rem) }
.exercises li { flex-wrap: wrap }
.exercises li > div { flex: 1 1 10rem }

/* An exercise's screens use the window's whole width. */
.desk { display: grid; grid-template-columns: minmax(0, 1fr); gap: 1.25rem; align-content: start; width: 100%; max-width: 100rem; margin-inline: auto; padding: 1.25rem clamp(1rem, 3vw, 2rem) 3rem }
.shell:has(.desk) > header { padding-inline: max(clamp(1rem, 3vw, 2rem), 50% - 48rem) }
.desk > p, .tally { margin: 0 }
.exercise-header { display: flex; flex-wrap: wrap; gap: 0.75rem; align-items: end; justify-content: space-between }
.back { display: inline-flex; gap: 0.25rem; align-items: center; font-size: 0.875rem; color: var(--muted-foreground); text-decoration: none }
.introduction { max-width: 62rem; white-space: pre-line; color: var(--muted-foreground) }
.sections { display: flex; flex-wrap: wrap; gap: 0 min(1.5rem, 4vw); border-bottom: 1px solid var(--border) }
.sections a { white-space: nowrap; margin-bottom: -1px; padding-block: 0.4rem; border-bottom: 2px solid transparent; color: var(--muted-foreground); text-decoration: none }
.sections a[aria-current] { border-color: var(--primary); font-weight: 600; color: var(--foreground) }

/* Marks */
.marks { display: grid; grid-template-columns: repeat(auto-fit, minmax(min(100%, 17rem), 1fr)); gap: 1.5rem 3rem }
.score strong { font-family: var(--font-heading); font-size: 3.5rem; line-height: 1; color: var(--primary-text) }
.score dl { display: grid; grid-template-columns: 1fr auto; gap: 0.15rem; max-width: 19rem; margin-block: 0.5rem }
.score dt { color: inherit }
.score dd { margin: 0; text-align: end; font-weight: 600 }
.findings ul { display: grid; gap: 0.4rem; margin: 0; padding-left: 1.1rem; list-style: disc; overflow-wrap: anywhere }
.perfect { display: flex; gap: 0.75rem; align-items: center; font-family: var(--font-heading); font-size: 1.5rem; color: var(--primary-text) }
.summary .badge { margin-left: 0.25rem }
.true-life { padding-top: 0.4rem; font-size: 0.875rem; color: var(--primary-text) }

/* A class's results */
.results { display: grid; grid-template-columns: minmax(0, 7fr) minmax(0, 3fr); gap: 2.5rem; align-items: start }
.results > .stack { --gap: 2rem }
.entry-line { display: flex; gap: 0.6rem; align-items: center; text-align: start; white-space: normal; line-height: 1.25 }
.entry-line b { font-family: var(--font-heading) }
.entry-line small { display: block; color: var(--muted-foreground) }

/* A count or a mark never breaks or gets cut off. Its column fits it, and the names give way. */
.figure { white-space: nowrap }
.results table { table-layout: auto; width: 100%; min-width: 0 }
.results td, .entry-line { overflow-wrap: anywhere }
.standings td { min-width: 0 }
.standings :is(th, td):not(:first-child) { padding-left: 0 }
.standings :is(th, td):not(:last-child) { padding-right: 0.75rem }
.standings .muted { font-size: 0.875rem }

.confused th:first-child { text-align: start }
.standings .row-link { color: var(--primary-text); text-decoration: underline }
.wrong-pairs { display: inline-flex; max-width: 100%; gap: 0.5rem; align-items: center }
.meter { display: flex; width: min(6rem, 14vw); height: 0.6rem }
.meter .merged { background: var(--destructive) }
.meter .split { background: #d99a1c }
.pairs { display: grid; grid-template-columns: repeat(auto-fill, minmax(min(100%, 17rem), 1fr)); gap: 0.75rem; padding: 0 }
.pairs li { display: grid; gap: 0.6rem; padding: 0.9rem }
.pairs p { margin: 0 }

@media (max-width: 82rem) {
  .results { grid-template-columns: minmax(0, 1fr) }
}
