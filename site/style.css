@import "stet/look";

/* Kale green on unbleached paper, with the ochre of a seed packet and the red of a clay pot. */
@palette { color: #3d6b35; gray: warm }

:root {
  --font-heading: "Iowan Old Style", "Palatino Linotype", Palatino, Georgia, "Liberation Serif", serif;
  --font-size: 15px;
  --background: light-dark(#faf7ef, #171612);
  --ochre: light-dark(#b87d14, #e0ac48);
  --tile-blue: light-dark(#2b5a94, #86b2ea);
  --clay: light-dark(#b0432a, #f08f75);
}

h1 { font-size: 2.1rem }
h2 { font-family: var(--font-heading); font-size: 1.4rem }
label[for] { margin-bottom: .35rem }
main.flow > section { border-top: 1px solid var(--border); padding-top: 1.5rem }
.brand { font-family: var(--font-heading); font-size: 1.15rem; white-space: nowrap }
.account-link { display: flex; align-items: center; gap: .5rem; color: inherit; text-decoration: none }

.account-link .wide-only { max-width: 9rem; overflow: hidden; text-overflow: ellipsis; white-space: nowrap }

/* Between a phone and a laptop, the bar has room only for the sections. */
@media (48rem <= width < 72rem) {
  .brand, .account-link .wide-only { font-size: 0; gap: 0 }
  .brand svg { font-size: 1.15rem }
}

@media (48rem <= width < 58rem) {
  .shell > header nav svg { display: none }
}

/* A steward's bar has seven sections. */
@media (48rem <= width) {
  .shell > header nav:has(> :nth-child(7)) svg { display: none }
}

@media (width < 25rem) {
  .shell > header nav:has(> :nth-child(7)) a { font-size: 2.7vw }
}

/* ## Layout */

.with-aside { display: grid; grid-template-columns: minmax(0, 1fr) 21rem; gap: 1.5rem; align-items: start }
.with-form { display: grid; grid-template-columns: 21rem minmax(0, 1fr); gap: 1.5rem; align-items: start }
.halves { display: grid; grid-template-columns: repeat(2, minmax(0, 1fr)); gap: 1.5rem; margin-top: 1rem }
.with-heading { display: grid; grid-template-columns: 18rem minmax(0, 1fr); gap: 1rem 3rem; align-items: start }
.with-aside header { margin: 0 }
.with-aside header h2 { flex: 1 }

@media (width < 56rem) {
  .with-aside, .with-form, .with-heading, .halves { grid-template-columns: minmax(0, 1fr) }
}

.alert { max-width: none }

.notice { display: grid; gap: 1rem; justify-items: center; padding: 14vh 1rem 0; text-align: center }
.notice > svg { width: 3rem; height: 3rem; margin-inline: auto; color: var(--primary-text) }
.notice .row { justify-content: center }

.form-dialog { width: 30rem }
.form-dialog footer .remove { margin-inline-end: auto; color: var(--clay) }

/* ## Parts that several screens use */

.facts { display: grid; gap: .75rem }
.facts > div { display: grid; gap: 0 }
.facts dt { color: var(--muted-foreground); font-size: .85rem }
.facts dd { margin: 0; overflow-wrap: anywhere }

.list > li { align-items: center; column-gap: .75rem }
.list :is(strong, small) { white-space: normal; overflow-wrap: anywhere }

.titled { display: grid }
.titled small { color: var(--muted-foreground) }

.first-steps { display: grid; gap: .6rem; padding: 0; list-style: none }
.first-steps li { display: flex; align-items: center; gap: .6rem; margin: 0 }
.first-steps svg { flex: none; color: var(--muted-foreground) }
.first-steps .done svg { color: var(--primary-text) }
.first-steps .done a { color: var(--muted-foreground); text-decoration: line-through }

/* ## Charts of turns */

.chart { container-type: inline-size; border: 1px solid var(--border); border-radius: calc(var(--radius) * 2); background: var(--card); overflow: clip }
.chart .sticky { position: sticky; top: 3.25rem; z-index: 1; background: var(--card) }
.chart > h2 { margin: 0; padding: .35rem 1rem; border-block: 1px solid var(--border); background: var(--background); font-size: 1.05rem }
.chart.compact { --label-width: 12rem; padding-bottom: .4rem }
.chart.compact > h2 { border-top: 0 }
.chart > p { padding: .75rem 1rem }
.chart small { color: var(--muted-foreground) }
.turn-line { display: block; width: 100%; padding: 0; border-radius: 0; text-align: start }
button.turn-line:hover { background: color-mix(in oklab, var(--ochre) 8%, transparent) }
.turn-line.mine { box-shadow: inset 4px 0 var(--primary) }

@media (width < 40rem) {
  .turn-line + .turn-line { border-top: 1px solid var(--border) }
  .chart > h2 { padding-inline: .75rem }
  .stats { grid-template-columns: repeat(4, minmax(0, 1fr)); gap: .6rem }
  .stats > div { display: grid; align-content: space-between }
  .stats dt { font-size: .75rem; line-height: 1.2 }
}

.swatch { border-radius: .3rem; print-color-adjust: exact }
.swatch:is(.confirmed, .flowering) { background: var(--primary) }
.swatch.proposed { background: color-mix(in oklab, var(--ochre) 35%, var(--card)); outline: 2px solid var(--ochre); outline-offset: -2px }
.swatch.clashing { background: repeating-linear-gradient(135deg, var(--clay) 0 1.5px, var(--card) 1.5px 5px); outline: 1px solid var(--clay); outline-offset: -1px }
.swatch.overlap { background: var(--clay) }
.swatch.over { background: color-mix(in oklab, var(--muted-foreground) 45%, var(--card)) }
.swatch.given_back { background: color-mix(in oklab, var(--primary) 20%, var(--card)); outline: 2px dashed var(--primary); outline-offset: -2px }

.legend { display: flex; flex-wrap: wrap; gap: .4rem 1.25rem; padding: 0; list-style: none; color: var(--muted-foreground); font-size: .85rem }
.legend li { display: flex; align-items: center; gap: .4rem; margin: 0 }
.legend .swatch { width: 1.5rem; height: .8rem }
.legend .today { width: 2px; background: var(--tile-blue) }
.legend .own { width: 4px; background: var(--primary) }

.years { display: flex; flex-wrap: wrap; gap: .25rem }
.years a { padding: .3rem .9rem; border-radius: 2rem; color: inherit; font-weight: 600; text-decoration: none }
.years a:hover { background: var(--border) }
.years a[aria-current] { background: var(--foreground); color: var(--background) }

/* ## Turns */

.cards { display: grid; gap: .75rem; margin: 0; padding: 0; list-style: none }
.cards > li { margin: 0 }
.column-heading { margin-bottom: .5rem }
.turn { display: grid; gap: .5rem; min-width: 0; overflow-wrap: anywhere }
.turn > :not(dialog) { margin: 0 }
.turn header { display: flex; flex-wrap: wrap; align-items: center; gap: .4rem .75rem }
.turn h3 { flex: 0 1 auto; font-family: var(--font-heading); font-size: 1.25rem }
.turn .when { display: flex; flex-wrap: wrap; gap: 0 1rem }
.turn-dialog[open] { display: grid; gap: 1rem; width: 40rem }
.turn-dialog > * { margin-block: 0; margin-inline-end: 0 }

.clashes, .crossings { display: grid; gap: .4rem; padding: .6rem .75rem; border-radius: var(--radius); background: color-mix(in oklab, var(--clay) 8%, var(--card)); list-style: none }
:is(.clashes, .crossings) li { display: flex; gap: .6rem; margin: 0 }
:is(.clashes, .crossings) svg { flex: none; margin-top: .2rem; color: var(--clay) }
.crossings { color: var(--clay); font-weight: 600 }
small.crossed { display: block; color: var(--clay); white-space: normal }

.report { display: grid; gap: .4rem; padding-top: .6rem; border-top: 1px solid var(--border) }
.report > * { margin: 0 }
.report .outcome { display: flex; flex-wrap: wrap; align-items: center; gap: .2rem .75rem }
.report .note { white-space: pre-line }
.verdict { color: var(--muted-foreground) }
.verdict.counts { color: var(--primary-text) }

.free-dates { display: flex; flex-wrap: wrap; align-items: center; gap: .3rem .6rem; padding-inline: .75rem }
.free-dates svg { flex: none; color: var(--primary-text) }
.free-dates span { flex: 0 1 auto; max-width: calc(100% - 2rem) }

.correction { display: grid; gap: .5rem; border-color: var(--ochre); overflow-wrap: anywhere }
.correction > *, .correction li { margin: 0 }
.correction header { display: flex; align-items: center; gap: .6rem }
.correction header svg { flex: none; color: var(--ochre) }
.correction h2 { flex: 1; font-size: 1.15rem }

/* ## Seeds */

.last-harvest { display: grid; gap: .2rem }
.seed-age { display: inline-flex; align-items: center; gap: .75rem }
.gauge { width: 6rem; height: .5rem; border-radius: 1rem; background: var(--border); overflow: hidden }
.gauge span { display: block; height: 100%; border-radius: inherit; background: var(--ochre) }
.list.species { display: grid; grid-template-columns: repeat(auto-fill, minmax(17rem, 1fr)); gap: .75rem }
.list.species > li { padding: .6rem 1rem; border: 1px solid var(--border); border-radius: var(--radius); background: var(--card) }

/* ## People */

.people > li { display: grid; grid-template-columns: auto minmax(0, 1fr) fit-content(45%) auto; row-gap: .4rem }
.standing { display: flex; flex-wrap: wrap; justify-content: end; gap: .4rem .75rem; min-width: 0 }
.standing button { max-width: 100%; height: auto; padding-block: .3rem; white-space: normal; overflow-wrap: anywhere }

/* On a phone, the badges go below the name and the address. */
@media (width < 40rem) {
  .people > li { grid-template-columns: auto minmax(0, 1fr) auto }
  .standing { grid-area: 2 / 2 / auto / -1; justify-content: start; column-gap: .4rem }
}

/* ## Signing in */

.sign-in { width: 100%; max-width: 24rem; margin-inline: auto }
.signed-out { visibility: hidden }
.sign-in-again { width: 26rem; border: 0; background: none; box-shadow: none }
.sign-in-again[open] { display: grid; gap: 1rem }
.sign-in-again > .row { order: -1 }
.sign-in-again::backdrop { background: var(--background) }
fieldset[name=code] { display: contents }
