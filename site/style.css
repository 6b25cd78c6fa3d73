@import "stet/look";

@palette { color: #6b3f8f; gray: warm }

:root {
  --font-size: 16px;
  --font-heading: "Iowan Old Style", "Palatino Linotype", Palatino, Georgia, serif;
  --radius: 10px;

  /* Each box of the chart has a color, which the logo repeats. */
  --both: #2f9e82;
  --only-me: #8d5fb8;
  --only-colleagues: #eba21c;
  --neither: #a8a29e;
}

.both { --tint: var(--both) }
.only-me { --tint: var(--only-me) }
.only-colleagues { --tint: var(--only-colleagues) }
.neither { --tint: var(--neither) }

main { overflow-wrap: anywhere }
main.flow:not(.narrow) { max-width: 66rem }
h1 { font-size: clamp(1.9rem, 5vw, 2.5rem); line-height: 1.15 }
h2 { font: 600 1.5rem / 1.25 var(--font-heading) }
h3 { font: 600 1.3rem / 1.25 var(--font-heading) }
main section { border-top: 1px solid var(--border); padding-top: 1.5rem }
.columns { align-items: start }

/* ## The frame */

.brand { display: flex; align-items: center; gap: .6rem; color: inherit; text-decoration: none; font: 600 1.2rem var(--font-heading) }
.logo { display: grid; grid-template: .65rem .65rem / .65rem .65rem; gap: 2px }
.logo i { border-radius: 2px; background: var(--neither) }
.logo i:nth-child(1) { background: var(--both); border-start-start-radius: 100% }
.logo i:nth-child(2) { background: var(--only-colleagues); border-start-end-radius: 100% }
.logo i:nth-child(3) { background: var(--only-me) }

@media print { .no-print { display: none } }

/* ## Signing in */

.sign-in { width: 100%; max-width: 24rem; margin-inline: auto }
.sign-in button { width: 100% }
.signed-out { visibility: hidden }
.sign-in-again { width: 26rem; border: 0; background: none; box-shadow: none }
.sign-in-again[open] { display: grid; gap: 1rem }
.sign-in-again > .row { order: -1 }
.sign-in-again::backdrop { background: var(--background) }
fieldset[name=code] { display: contents }

/* ## What several screens use */

.add-form { align-items: start }
.add-form > div { flex: 1 1 16rem }
.tiles { display: grid; grid-template-columns: repeat(auto-fill, minmax(min(17rem, 100%), 1fr)); gap: 1rem; padding: 0; list-style: none }
.tiles:empty { display: none }
.tiles > li { margin: 0 }
.short-form { max-width: 30rem }
.tile { display: flex; flex-direction: column; gap: .4rem; height: 100%; padding: 1.25rem; border: 1px solid var(--border); border-radius: 1rem; background: var(--card); color: inherit; text-decoration: none }
.tile:hover { border-color: var(--primary) }
.tile > :nth-last-child(2) { margin-bottom: .5rem }
.tile > .badge { align-self: start; margin-top: auto }
blockquote { padding: .7rem 1rem; border-inline-start: 3px solid var(--only-colleagues); background: color-mix(in srgb, var(--only-colleagues) 9%, transparent); color: inherit; white-space: pre-line }
.words { display: flex; flex-wrap: wrap; gap: .5rem; padding: 0; list-style: none }
.words li { margin: 0; padding: .3em .85em; border-radius: 2em; background: var(--muted) }
.picked .words li { background: color-mix(in srgb, var(--only-me) 18%, var(--card)); font: 1.2rem var(--font-heading) }
.facts { --gap: .1rem .6rem }
.facts > :not(:last-child)::after { content: "·"; margin-inline-start: .6rem }
.figure { font: 2rem var(--font-heading) }
.privacy { display: flex; gap: .5rem; color: var(--muted-foreground) }
.privacy svg { flex: none; margin-top: .2em }
.word-list .multi-select { gap: .45rem; padding: .75rem }

/* A long name or address wraps, so that it can't push a row's button out of sight. */
td.participant { min-width: 8rem; white-space: normal; overflow-wrap: anywhere }
.standing { display: grid; justify-items: start; gap: .2rem }
