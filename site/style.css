@import "stet/look";

/* The red of Namibia's dunes. The build works out the page's other colors from it. */
@palette { color: #a8481c; gray: warm }

:root {
  --font-heading: "Iowan Old Style", "Palatino Linotype", Palatino, Georgia, "Liberation Serif", serif;
  --sand: light-dark(#f8f1e4, #29231c);
  --water: light-dark(#1d7f9c, #62bdd6);
}

h1 { font-size: 2rem }
main h2 { font-family: var(--font-heading); font-size: 1.3rem }
.with-aside { display: grid; grid-template-columns: minmax(0, 1fr) 24rem; align-items: start; gap: 2rem 3rem }
.with-aside > section { margin: 0; scroll-margin-top: 5rem }
@media (width < 60rem) { .with-aside { grid-template-columns: minmax(0, 1fr) } }
.pair { display: grid; grid-template-columns: repeat(auto-fit, minmax(9rem, 1fr)); align-items: start; gap: 1rem }
form footer > .alert { flex-basis: 100%; max-width: none; margin: 0 }
.with-icon { display: inline-flex; vertical-align: middle; align-items: center; gap: 0.4rem }
.with-icon > svg { flex: none }
.with-aside > .preview { padding: 1.25rem; border: 0; border-radius: calc(var(--radius) * 2); background: var(--sand) }
.preview .list small { display: block; white-space: normal }
.preview .list li > span { white-space: nowrap }
.preview .report { padding: 1rem; border-radius: var(--radius); background: var(--card) }
.brand { font-family: var(--font-heading); font-size: 1.35rem }
.brand .track { color: var(--primary-text) }

/* Signing in */
.sign-in { width: 100%; max-width: 24rem; margin-inline: auto }
.signed-out { visibility: hidden }
.sign-in-again { width: 26rem; border: 0; background: none; box-shadow: none }
.sign-in-again[open] { display: grid; gap: 1rem }
.sign-in-again > .row { order: -1 }
.sign-in-again::backdrop { background: var(--background) }

/* Species */
.track { width: 1.4rem; height: 1.4rem; fill: currentColor }
.emblem { display: inline-grid; flex: none; place-items: center; width: 2.5rem; height: 2.5rem; border-radius: 50%; background: color-mix(in srgb, currentColor 14%, transparent) }
.spoor-hoof { color: light-dark(#5d7023, #b5c974) }
.spoor-round_hoof { color: light-dark(#4b4a55, #c2c0d0) }
.spoor-paw { color: light-dark(#96650a, #e8bb5e) }
.spoor-three_toes { color: light-dark(#a8401c, #f19a76) }
.spoor-pad { color: light-dark(#3c6a80, #90c0d6) }
.spoor-claw { color: light-dark(#7d4a86, #d3a3dc) }

.species-grid { display: grid; grid-template-columns: repeat(auto-fill, minmax(min(20rem, 100%), 1fr)); gap: 1rem; padding: 0; list-style: none }
.species { display: flex; flex-direction: column; gap: 0.75rem; margin: 0 }
.species > p { flex: 1 }
.protection { display: flex; flex-wrap: wrap; gap: 0.4rem; margin: 0; padding: 0; list-style: none }
.protection li { margin: 0 }

.spoor-choices { display: grid; grid-template-columns: repeat(auto-fill, minmax(11rem, 1fr)); gap: 0.5rem }
.spoor-choices label { display: flex; align-items: center; gap: 0.5rem; margin: 0 }

/* The visitors' screen */
.banner { padding: 2rem 2rem 4.5rem; border-radius: calc(var(--radius) * 2); background: url(./dunes.svg) right bottom / max(100%, 60rem) auto no-repeat, var(--sand) }
.banner h1 { font-size: clamp(1.7rem, 4vw, 2.5rem) }
.banner p { max-width: 36rem }
@media (width < 60rem) { .banner { padding: 1.25rem 1.25rem 5.5rem; background-size: max(100%, 36rem) auto } }
.filters { display: flex; flex-wrap: wrap; gap: 0.5rem }
.filters > input { flex: 3 1 16rem }
.filters > select { flex: 1 1 9rem; width: 9rem }
.stats { grid-template-columns: repeat(3, 1fr) }

.reports { margin: 0; padding: 0; list-style: none }
.report { display: flex; gap: 0.9rem; margin: 0 }
.reports .report { padding-block: 0.9rem }
.reports .report + .report { border-top: 1px solid var(--border) }
.report-text > * { margin: 0 }
.report-text { display: grid; flex: 1; gap: 0.25rem; min-width: 0; overflow-wrap: anywhere }
.report-title { display: flex; flex-wrap: wrap; align-items: baseline; justify-content: space-between; column-gap: 1rem }
.report-title h3 { font-size: 1.15rem }
.report-title time, .location { font-size: 0.875rem }
.location { display: flex; align-items: center; gap: 0.35rem; color: var(--water) }
.location.blurred { color: var(--primary-text) }
.location svg { flex: none }

/* The map */
.map { display: grid; grid-template-columns: repeat(auto-fit, minmax(min(17rem, 100%), 1fr)); gap: 0.75rem }
section:has(> .map) { margin-bottom: 1.5rem }
.map-region { display: flex; flex-direction: column; gap: 0.5rem; padding: 0.6rem; border-radius: calc(var(--radius) * 2); background: var(--sand) }
.map-area { display: grid; gap: 0.3rem; padding: 0.45rem; border-radius: calc(var(--radius) * 1.5); background: var(--card) }
.map-holes { display: flex; flex-wrap: wrap; gap: 0.3rem }
.map-place { display: flex; justify-content: space-between; gap: 0.4rem; padding: 0.2rem 0.45rem; border-radius: var(--radius); font-weight: 600; overflow-wrap: anywhere }
.map-region > .map-place { font-family: var(--font-heading); font-size: 1.1rem }
.map-place b { color: var(--primary-text); font-variant-numeric: tabular-nums }
.map-holes .map-place { padding-inline: 0.55rem; border-radius: 1rem; background: var(--muted); color: var(--muted-foreground); font-size: 0.8rem; font-weight: 400 }
.map-holes :is(.has-reports, .has-water) { background: color-mix(in srgb, var(--water) 15%, transparent); color: var(--foreground) }
.map-holes .map-place b { color: var(--water) }
.map .map-place:hover { box-shadow: inset 0 0 0 1px var(--primary) }
.map .map-place[aria-pressed=true] { background: var(--primary); color: var(--primary-foreground) }
.map .map-place[aria-pressed=true] b { color: inherit }

.map-place small { color: var(--muted-foreground); font: 0.8rem/1.9 var(--font-sans); white-space: nowrap }
.add-place { --gap: 0.25rem; flex-wrap: nowrap; max-width: 22rem }
.add-place > div { flex: 1; min-width: 0 }
.map .add-place input:not(:focus, :hover) { border-color: var(--border); border-style: dashed; background: none }
.move-place { padding-top: 1rem; border-top: 1px solid var(--border) }
.move-place > .row { align-items: end }
.move-place label { flex: 1 1 10rem }

/* Charts */
.bars { display: grid; gap: 0.15rem; margin: 0; padding: 0; list-style: none }
.bars li { margin: 0 }
.bars button { display: grid; grid-template-columns: auto 1fr auto; align-items: center; gap: 0 0.7rem; width: 100%; padding: 0.35rem; border-radius: var(--radius) }
.bars button[aria-pressed=true] { background: var(--selected) }
.bars .emblem { grid-row: span 2 }
.bars small { color: var(--muted-foreground) }
.bar-name { color: var(--foreground); font-weight: 500 }
.bar { grid-column: 2 / -1; min-width: 0.4rem; height: 0.4rem; border-radius: 0.2rem; background: currentColor }
.weeks { display: grid; grid-auto-columns: 1fr; grid-auto-flow: column; gap: 0.25rem; height: 8.5rem; margin: 0; padding: 1.5rem 0 0; border-bottom: 1px solid var(--border); list-style: none }
.weeks li { display: flex; flex-direction: column; justify-content: end; min-height: 0; margin: 0; color: var(--muted-foreground); text-align: center }
.weeks .column { flex: none; border-radius: 0.2rem 0.2rem 0 0; background: var(--chart-1) }
.weeks-axis { margin-top: -0.75rem }

/* A sighting beside its report */
.count { min-width: 1.2rem; padding-inline: 0.3rem; border-radius: 0.6rem; background: var(--primary); color: var(--primary-foreground); font-size: 0.75rem; line-height: 1.2rem; text-align: center }
@media (width < 48rem) {
  .shell nav a { position: relative }
  .shell nav .count { position: absolute; top: 0.15rem; inset-inline-start: calc(50% + 0.5rem) }
}
.case { display: grid; grid-template-columns: repeat(auto-fit, minmax(min(22rem, 100%), 1fr)); gap: 0; padding: 0; overflow: clip }
.case > :not(dialog) { align-content: start; max-width: none; margin: 0; padding: 1.25rem }
.case > .record { background: var(--sand) }
.record h2 a { color: inherit; text-decoration: none }
.record h2 a:hover { text-decoration: underline }
.facts { display: grid; align-items: baseline; grid-template-columns: auto 1fr; gap: 0.4rem 1.25rem; margin: 0 }
.facts dt { color: var(--muted-foreground); font-weight: 400 }
.facts > * { margin: 0 }
.facts dd { white-space: pre-wrap; overflow-wrap: anywhere }
