@import "stet/look";

/* The colors are a parking sign's blue, asphalt, and the yellow of its painted lines. */
@palette { color: #1d4ed8; gray: cool }

:root { --asphalt: #161c27; --paint: #facc15; --font-size: 15px }

/* The frame */
.shell > header { background: var(--asphalt); border-bottom: 3px solid var(--paint) }
.shell nav a { position: relative }
.shell nav .badge { background: var(--paint); color: var(--asphalt); font-weight: 700 }
@media (width < 48rem) { .shell nav .badge { position: absolute; top: .2rem; inset-inline-start: 58% } }
@media (width < 68rem) { .role-title, .shell .crew-link { display: none } }
@media (48rem <= width < 60rem) { .shell .brand-name { display: none } }
@media (48rem <= width < 74rem) { .shell nav:has(.crew-link) svg { display: none } } /* A supervisor has the most links. */
@media print { .shell > header { display: none } }
.brand-mark {
  display: inline-grid; place-items: center; flex: none; width: 1.7em; height: 1.7em;
  border-radius: .35em; background: #1d4ed8; color: white; font-weight: 800;
}
.short-form { max-width: 28rem }
form:has(> .writing) { max-width: none }

/* With no signal. On a phone the line takes the name's place, so that no button moves when it comes. */
.no-signal {
  margin: 0; padding: .25rem .6rem; border-radius: var(--radius);
  background: var(--paint); color: var(--asphalt); font-weight: 650; line-height: 1.15;
}
.shell > header:has(.no-signal, .notice-row) { flex-wrap: wrap; row-gap: 0; height: auto }
.shell > header > .brand { min-height: calc(3.25rem - 3px) }
.signal-notices { order: 2; flex-basis: 100% }
.signal-notices:not(:has(.notice-row)) { position: absolute }
.notice-row { flex-wrap: nowrap; justify-content: space-between; padding-bottom: .5rem }
@media (width < 48rem) {
  .no-signal { flex: 1 1 0; font-size: .9rem }
  .shell > header:has(.no-signal) .brand-name { display: none }
}
@media (width >= 48rem) { .no-signal { order: 1; flex-basis: 100%; margin-bottom: .5rem; text-align: center } }

/* The colors of passes and lots. Each has an ink that can be read on it. */
.paint-red { --fill: #c81e1e; --ink: white }
.paint-orange { --fill: #fb923c; --ink: #1c1206 }
.paint-gold { --fill: #f5c518; --ink: #1c1606 }
.paint-green { --fill: #15753a; --ink: white }
.paint-teal { --fill: #0e7480; --ink: white }
.paint-blue { --fill: #1d4ed8; --ink: white }
.paint-purple { --fill: #7031c9; --ink: white }
.paint-pink { --fill: #f9a8d4; --ink: #2a0a1b }
.paint-silver { --fill: #c5ccd6; --ink: #11161d }
.paint-black { --fill: #16181d; --ink: white }
.label-text { display: inline-flex; align-items: baseline; gap: .45em; min-width: 0; overflow-wrap: anywhere }
.label-text:has(.swatch) { text-align: start } /* Centered lines would drift away from the color. */
.swatch {
  flex: none; width: .75em; height: .75em; border-radius: .2em;
  background: var(--fill); box-shadow: 0 0 0 1px light-dark(#0003, #fff6);
  print-color-adjust: exact;
}

/* The two kinds of trouble look the same on every screen. */
.conflict { --fill: light-dark(#fee2e2, #4a1414); --ink: light-dark(#991b1b, #fecaca); --edge: #dc2626 }
.gap { --fill: light-dark(#fef3c7, #3f2d06); --ink: light-dark(#713f12, #fde68a); --edge: #eaa800 }

/* What a draft would do */
.outcome { padding: .9rem 1rem; border-radius: var(--radius); background: var(--muted) }
.outcome > :is(h2, h3) {
  margin: 0 0 .25rem; color: var(--muted-foreground);
  font-size: .75rem; letter-spacing: .06em; text-transform: uppercase;
}

/* Signing in */
.entrance {
  display: grid; place-items: center; min-height: 100dvh; padding: 6rem 1rem;
  --bays: repeating-linear-gradient(90deg, transparent 0 4.5rem, var(--paint) 4.5rem 4.75rem);
  background: var(--bays) top / 100% 4.5rem no-repeat, var(--bays) bottom / 100% 4.5rem no-repeat, var(--asphalt);
}
.entrance > div { width: min(100%, 24rem) }
.entrance .brand { display: flex; align-items: center; gap: .6rem; color: white; font-size: 1.6rem; font-weight: 750 }
.entrance h1 { font-size: 1.3rem }
.sign-in { width: 100%; max-width: 24rem; margin-inline: auto }
.signed-out { visibility: hidden }
.sign-in-again { width: 26rem; border: 0; background: none; box-shadow: none }
.sign-in-again[open] { display: grid; gap: 1rem }
.sign-in-again > .row { order: -1 }
.sign-in-again::backdrop { background: var(--background) }
