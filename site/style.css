@import "stet/look";

/* Kale green on unbleached paper, with the ochre of a seed packet and the red of a clay pot. */
@palette { color: #3d6b35; gray: warm }

:root {
  --font-heading: "Iowan Old Style", "Palatino Linotype", Palatino, Georgia, "Liberation Serif", serif;
  --font-size: 15px;
  --background: light-dark(#faf7ef, #171612);
  --ochre: light-dark(#b87d14, #e0ac48);
  --clay: light-dark(#b0432a, #f08f75);
}

h1 { font-size: 2.1rem }
h2 { font-family: var(--font-heading); font-size: 1.4rem }
label[for] { margin-bottom: .35rem }
main.flow > section { border-top: 1px solid var(--border); padding-top: 1.5rem }
.brand { font-family: var(--font-heading); font-size: 1.15rem }
.account-link { display: flex; align-items: center; gap: .5rem; color: inherit; text-decoration: none }

/* ## Layout */

.with-aside { display: grid; grid-template-columns: minmax(0, 1fr) 21rem; gap: 1.5rem; align-items: start }
.with-aside header h2 { flex: 1 }

@media (width < 56rem) {
  .with-aside { grid-template-columns: minmax(0, 1fr) }
}

.notice { justify-items: center; padding-top: 18vh; text-align: center }
.notice > svg { width: 3rem; height: 3rem; margin-inline: auto; color: var(--primary-text) }
.notice .row { justify-content: center }

.form-dialog { width: 30rem }
.form-dialog footer .remove { margin-inline-end: auto; color: var(--clay) }

/* ## Parts that several screens use */

.facts { display: grid; gap: .75rem }
.facts > div { display: grid; gap: 0 }
.facts dt { color: var(--muted-foreground); font-size: .85rem }
.facts dd { margin: 0; overflow-wrap: anywhere }

.titled { display: grid }
.titled small { color: var(--muted-foreground) }

/* ## Seeds */

.seed-age { display: inline-flex; align-items: center; gap: .75rem }
.gauge { width: 6rem; height: .5rem; border-radius: 1rem; background: var(--border); overflow: hidden }
.gauge span { display: block; height: 100%; border-radius: inherit; background: var(--ochre) }
.list.species { display: grid; grid-template-columns: repeat(auto-fill, minmax(17rem, 1fr)); gap: .75rem }
.list.species > li { padding: .6rem 1rem; border: 1px solid var(--border); border-radius: var(--radius); background: var(--card) }

/* ## Signing in */

.sign-in { width: 100%; max-width: 24rem; margin-inline: auto }
.signed-out { visibility: hidden }
.sign-in-again { width: 26rem; border: 0; background: none; box-shadow: none }
.sign-in-again[open] { display: grid; gap: 1rem }
.sign-in-again > .row { order: -1 }
.sign-in-again::backdrop { background: var(--background) }
fieldset[name=code] { display: contents }
