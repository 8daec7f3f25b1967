@import "stet/look";

/* Ink on warm paper. Red is kept for the reviewer's pen, and green for a ruling. */
@palette { color: #2f4b8f; gray: warm }

:root {
  --font-heading: "Iowan Old Style", Charter, "Palatino Linotype", Georgia, "Liberation Serif", serif;
  --font-size: 15px;
  --background: light-dark(#faf7f1, #171513);
  --pen: light-dark(#b3321f, #ff9483);
  --seal: light-dark(#1d6b45, #7fd3a4);
  --amber: light-dark(#8f5a00, #f0bd5e);
}

main.flow { max-width: 72rem }
h1 { font-size: 2rem }
h2 { font-size: 1.3rem }
.brand { display: flex; align-items: center; gap: .5rem; font: 700 1.25rem var(--font-heading) }
.brand svg { color: var(--pen) }
.person { display: inline-flex; align-items: center; gap: .5rem }
.fields { display: grid; grid-template-columns: repeat(auto-fit, minmax(12rem, 1fr)); gap: 1rem; align-items: start }
del { color: var(--muted-foreground); background: none; text-decoration: line-through var(--pen) .07em }
ins { color: inherit; background: none; font-weight: 600; text-decoration: none }

/* Signing in */
.cover { display: grid; grid-template-columns: repeat(auto-fit, minmax(18rem, 1fr)); gap: 2rem 5rem; align-content: center; align-items: center; max-width: 58rem; min-height: 100dvh; margin-inline: auto; padding: 1.5rem }
.motto { font: 3rem / 1.2 var(--font-heading) }
.motto > * { white-space: nowrap }
.motto ins { color: var(--seal) }
.sign-in { width: 100%; max-width: 24rem; margin-inline: auto }
.signed-out { visibility: hidden }
.sign-in-again { width: 26rem; border: 0; background: none; box-shadow: none }
.sign-in-again[open] { display: grid; gap: 1rem }
.sign-in-again > .row { order: -1 }
.sign-in-again::backdrop { background: var(--background) }

/* Entries, wherever they're drawn */
.is-unsettled { --tone: var(--pen) }
.is-challenged { --tone: var(--amber) }
.is-ruled { --tone: var(--seal) }
.is-agreed { --tone: var(--border) }
.wording { font-family: var(--font-heading); font-size: 1.15em; overflow-wrap: anywhere }
.lead-in { color: var(--muted-foreground); font-weight: 400 }
.in-dispute { font-weight: 400; text-decoration: underline wavy var(--pen) 1px; text-underline-offset: .2em }
.advice, .aside { color: var(--muted-foreground); overflow-wrap: anywhere }
.aside { font-size: .9em }
.count { color: var(--muted-foreground); font-weight: 400 }

/* The book */
.search-bar { display: grid; grid-template-columns: 2.5fr 1fr 1fr; gap: 1rem }
.entries { display: grid; gap: .6rem; margin: 0; padding: 0; list-style: none }
.entry { position: relative; display: flex; justify-content: space-between; gap: .75rem 2rem; padding: 1rem 1.25rem; border: 1px solid var(--border); border-inline-start: 4px solid var(--tone); border-radius: var(--radius); background: var(--card) }
.entry:hover { box-shadow: 0 2px 10px #0002 }
.entry h2 { margin-block-end: .4rem; font-size: 1.55rem; overflow-wrap: anywhere }
.entry h2 a { color: inherit; text-decoration: none }
.entry h2 a::after { content: ""; position: absolute; inset: 0 }
.entry .facts { display: grid; flex: 0 0 34%; gap: .15rem; align-content: start; justify-items: end; color: var(--muted-foreground); text-align: end; overflow-wrap: anywhere }

@media (width < 44rem) {
  .search-bar { grid-template-columns: 1fr 1fr }
  .search-bar > :first-child { grid-column: 1 / -1 }
  .entry { flex-direction: column }
  .entry .facts { justify-items: start; text-align: start }
}
