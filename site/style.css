@import "stet/look";

/* Ink on warm paper. Red is kept for the reviewer's pen, and green for a ruling. */
@palette { color: #2f4b8f; gray: warm }

:root {
  --font-heading: "Iowan Old Style", Charter, "Palatino Linotype", Georgia, "Liberation Serif", serif;
  --font-size: 15px;
  --background: light-dark(#faf7f1, #171513);
  --pen: light-dark(#b3321f, #ff9483);
  --seal: light-dark(#1d6b45, #7fd3a4);
  --amber: light-dark(#8f5a00, #f0bd5e);
}

h1 { font-size: 2rem }
h2 { font: 700 1.35rem var(--font-heading) }
.brand { display: flex; align-items: center; gap: .5rem; font: 700 1.25rem var(--font-heading) }
.brand svg { color: var(--pen); background: none }
.person { display: inline-flex; align-items: center; gap: .5rem }
.person .avatar { width: 1.7rem; height: 1.7rem; font-size: .7rem }
.wraps { display: block; white-space: normal }
.shell nav .badge { color: var(--background); background: var(--pen); border-radius: 1em }
form.card, .card > form { max-width: none }
.fields { display: grid; grid-template-columns: repeat(auto-fit, minmax(12rem, 1fr)); gap: 1rem; align-items: start }
.halves { display: grid; grid-template-columns: repeat(auto-fill, minmax(min(26rem, 100%), 1fr)); gap: 1rem; align-items: start }
del { color: var(--muted-foreground); background: none; text-decoration: line-through var(--pen) .07em }
ins { color: inherit; background: none; font-weight: 600; text-decoration: none }

/* Signing in */
.cover { display: grid; grid-template-columns: repeat(auto-fit, minmax(18rem, 1fr)); gap: 2rem 5rem; align-content: center; align-items: center; max-width: 58rem; min-height: 100dvh; margin-inline: auto; padding: 1.5rem }
.motto { font: 3rem / 1.2 var(--font-heading) }
.motto > * { white-space: nowrap }
.motto ins { color: var(--seal) }
.sign-in { width: 100%; max-width: 24rem; margin-inline: auto }
.signed-out { visibility: hidden }
.sign-in-again { width: 26rem; border: 0; background: none; box-shadow: none }
.sign-in-again[open] { display: grid; gap: 1rem }
.sign-in-again > .row { order: -1 }
.sign-in-again::backdrop { background: var(--background) }

/* Entries, wherever they're drawn */
.is-unsettled { --tone: var(--pen); --stroke: var(--pen) }
.is-challenged { --tone: var(--amber); --stroke: var(--input) }
.is-ruled { --tone: var(--seal); --stroke: var(--input) }
.is-agreed { --tone: var(--border) }
.wording { font-family: var(--font-heading); font-size: 1.15em; overflow-wrap: anywhere }
.lead-in { color: var(--muted-foreground); font-weight: 400 }
.meaning { font-size: max(.65em, .9rem) }
.in-dispute { font-weight: 400; text-decoration: underline wavy var(--pen) 1px; text-underline-offset: .2em }
.advice, .aside { margin: .2rem 0 0; color: var(--muted-foreground); overflow-wrap: anywhere }
.aside { font-size: .9em }
.count { color: var(--muted-foreground); font-weight: 400 }

/* The book */
.search-bar { display: grid; grid-template-columns: 2.5fr 1fr 1fr; gap: 1rem }
.entries { display: grid; gap: .6rem; margin: 1rem 0 0; padding: 0; list-style: none }
.entry { position: relative; display: flex; justify-content: space-between; gap: .75rem 2rem; padding: 1rem 1.25rem; border: 1px solid var(--border); border-inline-start: 4px solid var(--tone); border-radius: var(--radius); background: var(--card) }
.entry:hover { box-shadow: 0 2px 10px #0002 }
.entry h2 { margin-block-end: .4rem; font-size: 1.55rem; overflow-wrap: anywhere }
.entry h2 a { color: inherit; text-decoration: none }
.entry h2 a::after { content: ""; position: absolute; inset: 0 }
.entry .facts { display: grid; flex: 0 0 34%; gap: .15rem; align-content: start; justify-items: end; color: var(--muted-foreground); text-align: end; overflow-wrap: anywhere }

/* One entry */
.answer { display: grid; grid-auto-flow: column; grid-auto-columns: minmax(0, 1fr); gap: 1rem 2rem; align-items: center; padding: clamp(1rem, 3vw, 2rem); border-block-start: 4px solid var(--tone) }
.answer h1 { font-size: clamp(1.9rem, 4vw, 2.7rem); line-height: 1.3; overflow-wrap: anywhere }
.verdict { margin: 0; padding-inline-start: 1rem; border-inline-start: 2px solid var(--seal); overflow-wrap: anywhere }
.verdict p { color: var(--foreground); font: italic 1.2rem var(--font-heading) }
.verdict footer { display: flex; align-items: center; gap: .4rem; margin-block-start: .3rem; color: var(--seal); font-size: .9em }
.with-aside { display: grid; grid-template-columns: minmax(0, 3fr) minmax(0, 2fr); gap: 2rem 2.5rem; align-items: start; padding-block-start: .75rem }
.sections { display: grid; gap: 1.5rem }
.timeline { margin: 1rem 0 0; padding: 0; list-style: none }
.timeline li { position: relative; display: flex; align-items: start; gap: .8rem; padding-block-end: 1.1rem }
.timeline li > div { flex: 1; min-width: 0; overflow-wrap: anywhere }
.timeline p { margin: 0 0 .15rem }
.timeline .moved { display: block }
.actions { display: flex; flex: none }
.actions button { color: var(--muted-foreground) }
.timeline .avatar { width: 2rem; height: 2rem }
.timeline li:not(:last-child)::before { content: ""; position: absolute; inset-block: 2.3rem .3rem; inset-inline-start: 1rem; border-inline-start: 1px solid var(--border) }
.timeline .change { font-size: 1.2rem }
.timeline .badge { max-width: 100%; white-space: normal }
#open-to-ruling a { max-width: 100%; height: auto; white-space: normal; overflow-wrap: anywhere }
.choices { display: grid; gap: .5rem; padding: 0; border: 0 }
.choice { display: flex; align-items: center; gap: .75rem; width: auto; padding: .6rem .8rem; border: 1px solid var(--border); border-radius: var(--radius); cursor: pointer }
.choice:has(:checked) { border-color: var(--primary); box-shadow: 0 0 0 1px var(--primary) }
.choice > span:first-of-type { display: grid; flex: 1; justify-items: start }
.choice .wording { font-size: 1.2rem; font-weight: 600 }
.choice .badge { white-space: normal; overflow-wrap: anywhere }
.choices > button, form > .segmented { justify-self: start }
.meaning-row { display: grid; grid-template-columns: minmax(0, 1fr) minmax(0, 1fr) auto; gap: .5rem; align-items: start }
.meaning-row > button { margin-block-start: 1.6rem }

/* Circles */
.circles { display: grid; grid-template-columns: repeat(auto-fill, minmax(min(21rem, 100%), 1fr)); gap: 1rem; padding: 0; list-style: none }
.circle { display: flex; flex-direction: column; gap: .3rem; margin: 0; border-block-start: 4px solid var(--tone); overflow-wrap: anywhere }
.circle > .badge { align-self: start }
.circle h2 { margin: .4rem 0 .2rem; font-size: 1.5rem }
.circle > .row { margin-block-start: auto }

/* Checking a draft */
.draft { min-height: 18rem; max-height: 70vh }
.proof { display: block; font: 1.15rem / 1.8 var(--font-heading); white-space: pre-wrap; overflow-wrap: anywhere }
mark { padding: 0 .15em; border-radius: 2px; color: inherit; background: color-mix(in srgb, var(--tone) 14%, transparent); text-underline-offset: .2em }
.to-replace { --tone: var(--pen); text-decoration: line-through var(--pen) 1px }
.to-wait { --tone: var(--amber); text-decoration: underline wavy var(--amber) 1px }
.to-decide { --tone: var(--primary); text-decoration: underline dotted var(--primary) 2px }
.to-keep { --tone: var(--seal) }

/* Logging */
input.wording { font-size: 1.25rem }
.meanings { --gap: .4rem; margin-block-start: .5rem }
.meanings button { max-width: 100%; height: auto; white-space: normal; overflow-wrap: anywhere }
.forecast { --gap: .4rem }
.forecast:empty { display: none }
a.quiet { color: inherit; text-decoration: none }
a.quiet:hover { text-decoration: underline }

@media (width < 52rem) {
  .answer { grid-auto-flow: row }
  .with-aside { grid-template-columns: minmax(0, 1fr) }
  .actions { flex-direction: column; align-items: end }
  .search-bar { grid-template-columns: 1fr 1fr }
  .search-bar > :first-child { grid-column: 1 / -1 }
  .entry { flex-direction: column }
  .entry .facts { justify-items: start; text-align: start }
}
