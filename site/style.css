@import "stet/look";

/* Newsprint and blue pencil. Amber is kept for money that's owed on a canceled day. */
@palette { color: #1f4e8c; gray: warm }

:root {
  --radius: 6px;
  --font-heading: Charter, "Bitstream Charter", Georgia, serif;
  --open-fill: light-dark(#e2f1e4, #1b3324);
  --open-edge: light-dark(#7db58a, #41805a);
  --owed-fill: light-dark(#fbe6b4, #54400f);
  --owed-edge: light-dark(#c98a0c, #d9a32e);
}

.with-aside { display: grid; grid-template-columns: minmax(0, 1fr); gap: 2rem; align-items: start }
@media (min-width: 60rem) { .with-aside { grid-template-columns: minmax(0, 1fr) 21rem } }

.brand { font-family: var(--font-heading); font-size: 1.25rem }
.account { text-align: start; line-height: 1.2 }
.account small { display: block; font-weight: 400 }

.masthead { margin-top: 8vh; padding-bottom: 1rem; border-bottom: 4px double var(--foreground); text-align: center }
.masthead p { max-width: none }
.masthead h1 { font-size: 3.5rem; line-height: 1.2 }

.sign-in { width: 100%; max-width: 24rem; margin-inline: auto }
.signed-out { visibility: hidden }
.sign-in-again { width: 26rem; border: 0; background: none; box-shadow: none }
.sign-in-again[open] { display: grid; gap: 1rem }
.sign-in-again > .row { order: -1 }
.sign-in-again::backdrop { background: var(--background) }
fieldset[name=code] { display: contents }

.list small { white-space: normal }

.person { display: flex; align-items: center; gap: 0.75rem; min-width: 0 }
.person small { display: block; font-weight: 400; white-space: normal }

/* Amounts in a column, with a line above their sum. */
.sums { display: flex; flex-direction: column; gap: 0.3rem; margin-bottom: 0 }
.sums > div { display: flex; justify-content: space-between; gap: 1rem }
.sums dt { font-size: inherit }
.sums dd { margin: 0; font-variant-numeric: tabular-nums }
.sum { padding-top: 0.3rem; border-top: 1px solid var(--border) }
.sum > * { color: var(--foreground); font-weight: 600 }

/* It's pinned to the top, so that the days don't move under the pointer as its figures grow. */
dialog.planner { width: 48rem; margin-top: 1.5rem; --column-width: 17rem }
.planner .columns { align-items: start }
