@import "stet/look";

/* The build works out the page's colors from this one, which is a copper pan's. */
@palette { color: #b4491f; gray: warm }

:root {
  --radius: 0.625rem;
  --font-size: 15px;
  --font-heading: "Iowan Old Style", "Palatino Linotype", Palatino, Georgia, serif;
}

h1, h2, h3, #notices { overflow-wrap: anywhere }
h2 { font-family: var(--font-heading); font-size: 1.3rem }
main > section { border-top: 1px solid var(--border); padding-top: 1.25rem }
.card hgroup > * { margin: 0 }
.compact { max-width: 28rem }
.person { display: inline-flex; flex-wrap: wrap; align-items: center; gap: 0.25rem 0.5rem }

/* A grid of cards. */
.tiles {
  display: grid;
  grid-template-columns: repeat(auto-fill, minmax(min(100%, 19rem), 1fr));
  gap: 1rem;
  padding: 0;
  list-style: none;
}
.tiles > * { margin: 0 }

/* Classes */
.class-card { position: relative; --gap: 0.35rem; align-content: start; justify-items: start }
.class-card:hover { border-color: var(--primary) }
.class-card a { color: inherit; text-decoration: none }
.class-card a::after { content: ""; position: absolute; inset: 0 }
.ways-in { display: flex; flex-flow: row wrap; gap: 1.5rem 3rem }
.ways-in > form { flex: 1 1 20rem; margin: 0 }
.byline { margin: 0 }
.email { display: inline-block; max-width: 100%; color: var(--muted-foreground); font-size: 0.8rem; font-weight: 400; overflow-wrap: anywhere }
:is(.cook, .readings, .progress) .email { display: block }
.code { --gap: 0 }
.class-code { font: 600 1.6rem ui-monospace, monospace; letter-spacing: 0.08em }

.sections { display: flex; gap: 1.5rem; border-bottom: 1px solid var(--border) }
.sections a { padding-block: 0.5rem; color: var(--muted-foreground); font-weight: 500; text-decoration: none }
.sections a[aria-current] { color: var(--foreground); box-shadow: 0 2px var(--primary) }

/* Tastings */
.back { display: inline-flex; align-items: center; gap: 0.35rem; text-decoration: none }
.title { --gap: 0.35rem; align-items: center; min-height: 2rem }
.add-form { display: flex; flex-wrap: wrap; align-items: end; gap: 0.75rem; max-width: 36rem }
.add-form > div { flex: 1 1 10rem }
.add-form > button { align-self: end }
.tastings li { position: relative; align-items: center }
.tastings a { color: inherit; font-weight: 600; text-decoration: none }
.tastings a::after { content: ""; position: absolute; inset: 0 }
.tastings li:hover a { color: var(--primary-text) }
.dishes { display: grid; gap: 1rem; padding: 0; list-style: none }
.dishes > li { margin: 0 }


.with-aside { display: grid; grid-template-columns: minmax(0, 44rem) minmax(15rem, 1fr); gap: 2rem; align-items: start }
.scored { font-weight: 600 }

/* Each taste keeps its color on every screen. */
.taste-salt { --taste: light-dark(#25659f, #7db7ec) }
.taste-sour { --taste: light-dark(#5a7411, #b5d25c) }
.taste-sweet { --taste: light-dark(#b0336f, #f291bf) }
.taste-name { display: inline-flex; align-items: center; gap: 0.4rem; color: var(--taste); font-weight: 600 }

/* A scale is a row of radio buttons, each hidden over its number. */
.scale { display: grid; grid-template-columns: 7.5rem 1fr; align-items: center; gap: 0.3rem }
.notches { display: grid; grid-template-columns: repeat(9, 1fr); gap: 3px }
.notches label {
  position: relative;
  display: grid;
  place-content: center;
  grid-template-columns: none;
  height: 2.75rem;
  border-radius: 0.5rem;
  background: var(--muted);
  font-variant-numeric: tabular-nums;
}
.notches input { position: absolute; inset: 0; width: 100%; height: 100%; margin: 0; opacity: 0; cursor: pointer }
.notches label:hover, .notches .below { background: color-mix(in srgb, var(--taste) 20%, var(--card)) }
.notches label:has(:checked) { background: var(--taste); color: var(--card); font-weight: 700 }
.notches label:has(:focus-visible) { outline: 2px solid var(--ring); outline-offset: 2px }

/* Results */
.results { grid-template-columns: repeat(auto-fill, minmax(min(100%, 24rem), 1fr)) }
.results > li { align-content: start }
.legend { --gap: 0.5rem 1.25rem; --taste: var(--foreground) }
.legend > span { display: inline-flex; align-items: center; gap: 0.4rem }
.counted { color: var(--muted-foreground); font-size: 0.875rem }
.verdict { font-size: 0.875rem; font-variant-numeric: tabular-nums }
.plot { display: grid; grid-template-columns: repeat(9, 1fr); align-items: end; gap: 3px }
.dots { display: flex; flex-wrap: wrap-reverse; justify-content: center; align-content: start; gap: 2px; min-height: 1.1rem; padding: 3px 0 }
.dot { display: inline-block; width: 0.65rem; height: 0.65rem; border-radius: 50%; background: var(--taste) }
.mark { display: flex; justify-content: center; align-items: center; gap: 2px; height: 1.6rem; border-radius: 0.4rem; background: var(--muted); color: var(--muted-foreground); font-size: 0.8rem }
.mark.chef { background: var(--foreground); color: var(--background); font-weight: 700 }

/* Palates */
.invitation { border-color: var(--primary) }
.gauges { grid-template-columns: repeat(auto-fit, minmax(min(100%, 15rem), 1fr)) }
.gauge { --gap: 0.5rem; align-content: start }
.gauge strong { font-size: 1.6rem; font-variant-numeric: tabular-nums }
.gauge b { display: block }
.axis { display: grid; grid-template-columns: 1fr auto 1fr; color: var(--muted-foreground); font-size: 0.75rem }
.axis :last-child { text-align: end }
.lean-bar { position: relative; display: block; height: 0.65rem; border-radius: 1rem; background: var(--muted) }
.lean-bar > span { position: absolute; inset-block: 0; border-radius: 2px; background: var(--taste) }
.lean-bar::after { content: ""; position: absolute; inset: -3px auto -3px calc(50% - 1px); width: 2px; background: var(--foreground) }
.readings a > svg { margin-inline-end: 0.35rem }
/* In a narrow column the bar gives way, so that the number is never cut. */
.lean-cell { display: inline-grid; grid-template-columns: minmax(0, 7rem) 2.4rem; max-width: 100%; align-items: center; gap: 0.4rem; font-variant-numeric: tabular-nums; text-align: end }
.misses .wrap { overflow-wrap: anywhere }
.misses .taste-name { vertical-align: top }

/* The chef's board */
.with-aside.seating { grid-template-columns: minmax(0, 1fr) 14rem; gap: 1rem }
.publishing .status { white-space: normal }
.avoided { display: flex; flex-wrap: wrap; align-items: center; gap: 0.25rem 0.5rem; color: var(--muted-foreground); font-weight: 400 }
.avoided select { width: auto }
.intro { grid-column: 1 / -1 }
.benches > p { font-size: 0.875rem }
.station, .bench { --gap: 0.4rem; align-content: start; padding: 1rem }
.station ul, .bench ul { min-height: 2.75rem }
.station.vacant { border-style: dashed; background: none; box-shadow: none; color: var(--muted-foreground) }
.station > .row { --gap: 0.25rem }
.station > .row > .badge { margin-inline-start: auto }
.station.locked { border-color: var(--primary) }
.lock { padding-inline: 0.5rem; color: var(--muted-foreground) }
.locked .lock { color: var(--primary-text) }
.badge.check { background: color-mix(in srgb, var(--taste) 14%, var(--card)); color: var(--taste) }
.cook { display: flex; flex: 1; min-width: 0; align-items: center; font-variant-numeric: tabular-nums }
.cook > span { flex: 0 0 2.9rem; text-align: end }
.cook > :first-child { flex: 1; min-width: 0; text-align: start; overflow-wrap: anywhere }
.cook.headings { flex: none; font-size: 0.75rem; font-weight: 600; text-transform: capitalize }
.cook.headings > span { color: var(--taste) }
.cook.headings, .together { padding-inline: 0.75rem }
.together { font-weight: 700 }
.station > small { padding-inline: 0.75rem }
.reunion { display: flex; gap: 0.35rem; padding-inline: 0.75rem; font-size: 0.8125rem; overflow-wrap: anywhere }
.reunion > svg { flex: none; width: 1em; height: 1lh }
.station > .alert { padding: 0.5rem 0.75rem; font-size: 0.875rem; overflow-wrap: anywhere }

/* Rounds, and keeping apart */
.sections + .round { margin-top: 1.25rem; border-top: 0; padding-top: 0 }
.names { overflow-wrap: anywhere }
/* Partners share a line, so each is a box that neither a line break nor a name's direction can split. */
.names :is(.student, .name) { display: inline-block; max-width: 100% }
.figures { white-space: normal }
.apart .multi-select { max-width: 36rem }
.apart :is(.chip, [role=option]) { max-width: 100%; height: auto; white-space: normal; overflow-wrap: anywhere }

/* A student's pair */
.partner h2 { font-size: 1.8rem }
.partner .gauges { gap: 1rem 2.5rem }
.advice { padding: 1rem; border-radius: var(--radius); background: color-mix(in srgb, var(--taste, gray) 12%, var(--card)) }
.advice h3 { color: var(--taste); font-size: 1.2rem }
.balance { display: grid; gap: 0.5rem }
.balance p { margin: 0; display: grid; grid-template-columns: 6.5rem 1fr 2.4rem; align-items: center; gap: 0.5rem; font-variant-numeric: tabular-nums }
.balance p > :first-child { overflow: hidden; text-overflow: ellipsis; white-space: nowrap }
.balance p > :last-child { text-align: end }
.balance p:last-child { font-weight: 700 }

@media (width < 56rem) {
  .with-aside, .with-aside.seating { grid-template-columns: minmax(0, 1fr) }
}

@media (width < 36rem) {
  .scale { grid-template-columns: 1fr }
}

/* Signing in */
.welcome {
  display: grid;
  grid-template-columns: repeat(auto-fit, minmax(min(100%, 20rem), 1fr));
  align-content: center;
  align-items: center;
  gap: 2.5rem;
  max-width: 60rem;
  min-height: 100dvh;
  margin-inline: auto;
  padding: 1.5rem;
}
.welcome h1 { font-size: clamp(2.2rem, 6vw, 3.2rem) }
.welcome .logo { width: 3.5rem; height: 3.5rem; color: var(--primary-text) }
.welcome .lead { font-size: 1.25rem }
.steps { display: grid; gap: 0.4rem; color: var(--muted-foreground) }
.steps ::marker { color: var(--primary-text); font-weight: 700 }
.sign-in { width: 100%; max-width: 24rem; margin-inline: auto }
.signed-out { visibility: hidden }
.sign-in-again { width: 26rem; border: 0; background: none; box-shadow: none }
.sign-in-again[open] { display: grid; gap: 1rem }
.sign-in-again > .row { order: -1 }
.sign-in-again::backdrop { background: var(--background) }
fieldset[name=code] { display: contents }
