@import "stet/look";

/* The colors are those of an airmail envelope: blue ink and red stripes on warm paper. */
@palette { color: #1f4788; gray: warm }

:root {
  --font-heading: "Iowan Old Style", "Palatino Linotype", Palatino, Georgia, "Liberation Serif", serif;
  --font-typed: "Courier Prime", "Courier New", "Liberation Mono", monospace;
  --font-size: 15px;
  --radius: 6px;
  --paper: #fffdf7;
  --airmail-red: #b8322f;
  --airmail-blue: #1f4788;
  --airmail-green: #2a6844;
  --airmail: repeating-linear-gradient(-45deg,
    #c23b37 0 14px, #fffdf7 14px 24px, #28549c 24px 38px, #fffdf7 38px 48px);
}

@media screen and (prefers-color-scheme: light) {
  :root { --background: #f9f5ec }
}

@media screen and (prefers-color-scheme: dark) {
  :root {
    --paper: #221f1b;
    --airmail-red: #ec8580;
    --airmail-blue: #8fb2ea;
    --airmail-green: #86c9a0;
  }
}

/* A name can be 100 characters with no space, and may be anywhere. */
main, dialog { overflow-wrap: anywhere }

h1 { font-size: 2rem }
h2 { font-size: 1.35rem }
h3 { font-size: 1.15rem }
h1, h2, h3 { font-family: var(--font-heading); overflow-wrap: anywhere }
.flow > section { padding-top: 0; border-top: 0 }
:is(.envelope, .clock, .opponent, .case, .banner) :is(p, h2) { margin-block: 0 }
.card { background: var(--paper) }
.columns.top { align-items: start; --column-width: 280px }
.typed { font-family: var(--font-typed); white-space: pre-line }
.with-icon { display: inline-flex; gap: 0.45em; align-items: center }
.with-icon svg { flex: none }
td > .with-icon, .entry { vertical-align: middle }
.list small { white-space: normal }
.list.roomy { padding-block: 0.25rem }
.list.roomy li { flex-wrap: wrap }
.list.roomy li > div { flex-basis: 11rem }
.zone-label { min-height: 1.6rem } /* so that Save stays put as the badge comes and goes */
#zone { width: 100%; margin-block: 0.35rem }
dialog form > p { margin-block: 0 }
.cards { display: grid; gap: 1rem; grid-template-columns: repeat(auto-fill, minmax(min(20rem, 100%), 1fr)); padding: 0; list-style: none }

/* The frame */
.airmail-top::before { content: ""; display: block; height: 6px; background: var(--airmail) }
.shell { min-height: calc(100dvh - 6px) }
.shell > header { background: var(--paper) }
.brand { font-family: var(--font-heading); font-size: 1.2rem; color: var(--airmail-blue) }
.me { color: inherit; text-decoration: none; flex-wrap: nowrap; min-width: 0; --gap: 0.5rem }
.shell > header > nav { flex: none }
.shell > header > .row { flex: 1 1 0; flex-wrap: nowrap; justify-content: end; min-width: 8.5rem }
.me .wide-only { overflow: hidden; text-overflow: ellipsis; white-space: nowrap }

/* Signing in */
.welcome { display: flex; flex-wrap: wrap; gap: 3rem; align-items: center; align-content: center; max-width: 62rem; min-height: 90dvh; margin-inline: auto; padding: 2rem 1.25rem }
.welcome > .stack:first-child { flex: 1 1 24rem; justify-items: start }
.welcome h1 { font-size: clamp(2.2rem, 6vw, 3.4rem); line-height: 1.05 }
.welcome .lead { font-size: 1.2rem; color: var(--muted-foreground) }
.welcome ul { padding: 0; list-style: none }
.welcome li { display: flex; gap: 0.75rem; align-items: center }
.welcome li svg { flex: none; color: var(--airmail-red) }
.par-avion { align-self: start; padding: 0.3rem 0.7rem; background: #28549c; color: white; font-size: 0.8rem; font-weight: 600; letter-spacing: 0.12em; text-transform: uppercase }
.sign-in { width: 100%; max-width: 24rem; margin-inline: auto; border: 7px solid transparent; background: linear-gradient(var(--paper) 0 0) padding-box, var(--airmail) border-box }
.signed-out { visibility: hidden }
.sign-in-again { width: 26rem; border: 0; background: none; box-shadow: none }
.sign-in-again[open] { display: grid; gap: 1rem }
.sign-in-again > .row { order: -1 }
.sign-in-again::backdrop { background: var(--background) }
fieldset[name=code] { display: contents }

/* The letter that a game is waiting for. It has airmail stripes when the viewer has a date to log. */
.envelope { display: flow-root; padding: 1.25rem; border: 7px solid var(--paper); border-radius: 4px; background: var(--paper); box-shadow: 0 0 0 1px var(--border), 0 2px 6px #0000000d }
.envelope.mine { border-color: transparent; background: linear-gradient(var(--paper) 0 0) padding-box, var(--airmail) border-box }
.envelope > :is(address, blockquote, .opponent, .log) { margin-top: 0.9rem }
.envelope > p.story { margin-top: 0.35rem }
.envelope address { font-style: normal; line-height: 1.35; overflow-wrap: anywhere }
.postmark { float: inline-end; display: grid; place-content: center; width: 5.5rem; aspect-ratio: 1; margin-inline-start: 0.75rem; border: 4px double; border-radius: 50%; color: var(--airmail-blue); font-family: var(--font-typed); line-height: 1.1; text-align: center; text-transform: uppercase; rotate: -9deg }
.postmark.posted { color: var(--airmail-red); rotate: 7deg }
.postmark.score { font-size: 1.6rem }
.postmark small { color: inherit; font-size: 0.68rem }
.log { display: flex; flex-flow: row wrap; gap: 0.75rem; align-items: start; clear: both; padding-top: 0.25rem }
.log > div { flex: 0 1 10.5rem }
.log > div:has(.field-error) { flex-basis: 16rem }
.log > div:has(.typed) { flex: 0 1 7.5rem }
.log > button { margin-top: calc(1lh + 0.4rem) }
.log > :is(.alert, .form-error) { flex-basis: 100%; max-width: none }

/* Clocks */
.clocks { display: grid; gap: 1rem; grid-template-columns: repeat(auto-fit, minmax(min(14rem, 100%), 1fr)) }
.clock { display: grid; gap: 0.5rem; align-content: start }
.clock .row { flex-wrap: nowrap; min-height: 1.6rem; --gap: 0.5rem }
.clock .name { overflow-wrap: anywhere }
.time-left { font-family: var(--font-heading); font-size: 1.8rem; font-weight: 600; line-height: 1.1 }
.gauge { height: 0.45rem; overflow: hidden; border-radius: 1rem; background: var(--muted) }
.gauge > div { height: 100%; background: currentColor }
.gauge.calm { color: var(--airmail-blue) }
.side-mark { display: inline-block; flex: none; width: 0.85em; height: 0.85em; border: 1.5px solid var(--muted-foreground); border-radius: 50%; background: white }
.side-mark.black { background: #23211e }

/* Where the days went */
.ribbon { display: grid; gap: 0.6rem; margin: 0 0 0.75rem }
.ribbon .strip { display: flex; height: 2rem; overflow: hidden; border: 1px solid var(--input); border-radius: 4px }
.ribbon figcaption { color: var(--muted-foreground); font-size: 0.9rem; --gap: 0.25rem 1.5rem }
.ribbon i { width: 0.9rem; height: 0.9rem; border: 1px solid var(--input); border-radius: 2px }
.ribbon .white { background: #e3b965 }
.ribbon .black { background: var(--airmail-blue) }
.ribbon .leave { background: #86bb98 }
.ribbon .mail { background: repeating-linear-gradient(-45deg, var(--paper) 0 4px, var(--border) 4px 6px) }
.entry { display: inline-flex; flex-wrap: wrap; gap: 0 0.4rem; align-items: center }
.entry del { color: var(--muted-foreground) }
.entry > button { color: var(--muted-foreground) }

/* Questions and claims */
.banner { display: flex; flex-wrap: wrap; gap: 0.5rem 1rem; align-items: center; justify-content: space-between }
.case { --gap: 0.7rem }
.case.open { border-inline-start: 4px solid var(--airmail-red) }
.case > :is(p, blockquote, form) { max-width: 46rem }
.case > form { width: 100% }
blockquote { margin: 0; padding-inline-start: 0.9rem; border-inline-start: 2px solid var(--border) }
blockquote cite { color: var(--muted-foreground); font-size: 0.85rem; font-style: normal }
blockquote p { color: var(--foreground); white-space: pre-line; overflow-wrap: anywhere }
.ruling { padding-top: 1rem; border-top: 1px solid var(--border) }
.ruling input[type=date] { max-width: 11rem }

/* Tournaments */
.tournament { position: relative; --gap: 0.5rem }
.tournament:hover { border-color: var(--primary) }
.tournament h3 a { color: inherit; text-decoration: none }
.tournament h3 a::after { content: ""; position: absolute; inset: 0 }
.winner { padding: 1rem 1.25rem; border: 1px solid #d8ae55; border-radius: var(--radius); background: var(--paper); font-family: var(--font-heading); font-size: 1.25rem }
.winner svg { color: #b8861f }
/* The names stay in place as the table scrolls, so they have to leave room for the rest. */
.crosstable .entrant { display: inline-flex; gap: 0.6rem; align-items: baseline; width: max-content; max-width: min(42vw, 26rem); white-space: normal }
.crosstable .entrant > .row { flex-wrap: wrap; min-width: 0; overflow-x: clip; --gap: 0.2rem 0.6rem }
.crosstable thead th:not(:first-child) { max-width: 9rem; overflow: hidden; text-overflow: ellipsis }
.crosstable .rank { flex: none; min-width: 2ch; color: var(--muted-foreground); text-align: end }
.crosstable .meetings { position: relative; border-inline-start: 1px solid var(--border); background: var(--paper) }
.crosstable :is(th, td):not(:first-child) { padding-inline: 0.6rem; text-align: center }
.crosstable .meetings a { display: inline-grid; place-items: center; width: 1.9rem; height: 1.9rem; border-radius: 4px; color: inherit; text-decoration: none; vertical-align: middle }
.crosstable .meetings a:hover { background: var(--muted) }
.crosstable .self { position: absolute; inset: 0; background: repeating-linear-gradient(-45deg, transparent 0 5px, var(--border) 5px 6px) }
.crosstable .points { font-size: 1.1rem }
.games .with-icon { flex-wrap: wrap }
.games .status-text { flex: 1 1 9rem }
.legend { font-size: 0.9rem; --gap: 0.25rem 1.5rem }
svg.thinking { color: var(--airmail-blue) }
svg.posted { color: var(--airmail-red) }
svg.waiting { color: var(--muted-foreground) }

/* Leave */
svg.resting { color: var(--airmail-green) }
.badge.away { max-width: 100%; background: color-mix(in srgb, var(--airmail-green) 13%, transparent); color: var(--airmail-green); white-space: normal }
.clock .away { justify-self: start }
#leave h2 { margin-block: 0 }
.leave .email { display: block; font-weight: normal }
.leave .reason { display: block; max-width: 26rem; white-space: pre-line; overflow-wrap: anywhere }

/* The desk */
.envelopes { grid-template-columns: repeat(auto-fill, minmax(min(26rem, 100%), 1fr)) }
.envelopes .envelope { height: 100% }
.opponent { display: grid; gap: 0.4rem; clear: both; padding-top: 0.25rem }

/* The board */
.overview { display: flex; flex-wrap: wrap; gap: 1.5rem 2rem; align-items: start }
.overview > .stack { flex: 3 1 28rem; min-width: 0 }
.board { flex: 2 1 19rem; max-width: 27rem; margin: 0 auto }
.board svg { display: block; width: 100%; height: auto; direction: ltr; user-select: none }
.board rect { fill: #f1e4c8; shape-rendering: crispEdges }
.board rect.shaded { fill: #8fa3bf }
.board rect.moved { fill: #f3d57e }
.board rect.shaded.moved { fill: #cdb465 }
.board text { text-anchor: middle }
.board .edge { fill: var(--muted-foreground); font-size: 2.6px }
.board .piece { fill: #1d1b18; font: 9.6px "DejaVu Sans", "Segoe UI Symbol", "Apple Symbols", sans-serif }
.board .piece.white { fill: white; stroke: #1d1b18; stroke-width: 0.55px; stroke-linejoin: round; paint-order: stroke }
.board figcaption { display: grid; margin-top: 0.25rem; text-align: center }

@media (max-width: 40rem) {
  .envelope { padding: 0.9rem }
  .log > button { flex-basis: 100%; margin-top: 0 }
  .crosstable .entrant > .row { display: grid }
  .crosstable .away { width: 6.5rem; margin: 0; font-size: 0.8rem }
}

.rules .card { --gap: 0.5rem }
.rules h2 { font-size: 1.15rem }
.rules svg { color: var(--airmail-red) }
