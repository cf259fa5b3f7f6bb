@import "stet/look";

/* The page is a scoreboard in a dark pool hall. The build works out its colors from this one. */
@palette { color: #22d3ee; gray: cool }

:root {
  --radius: 8px;
  --font-digits: ui-monospace, "SF Mono", "Cascadia Mono", Menlo, Consolas, "Liberation Mono", monospace;
  --water: #3ee0f7;
  --amber: #ffc247;
  --green: #4ff0a6;
  --orange: #ffa270;
  --red: #ff7d8a;
  --violet: #d0a2ff;
}

@media screen {
  :root { --background: #040b14; --card: #091624; --popover: #0c1c2d; --border: #17304a; --muted: #0f2134; --secondary: #142a41; --accent: #17304a }
  body { background: radial-gradient(70rem 26rem at 50% -6rem, #0b3550, transparent) no-repeat var(--background) }
}

/* The frame */
.wordmark { display: inline-flex; align-items: center; gap: .5rem; color: var(--water); font-weight: 700; white-space: nowrap; text-shadow: 0 0 .9em #3ee0f799 }
.me { display: flex; align-items: center; gap: .5rem; color: inherit; text-decoration: none; line-height: 1.2 }
.me small { display: block; color: var(--muted-foreground) }
main.flow > :is(.with-aside, .notice, [role=tablist]) { margin-top: 1.5rem }
.with-aside { display: grid; grid-template-columns: minmax(0, 1fr) 23rem; gap: 1.5rem; align-items: start }
@media (max-width: 62rem) { main.flow > :is(.with-aside, .notice, [role=tablist]) { margin-top: 1.5rem }
.with-aside { grid-template-columns: minmax(0, 1fr) } }

/* Accounts */
.doorway { padding-block: 12vh 2rem }
.person { flex-wrap: wrap }
.person > div { flex: 1 1 11rem }
.person form { flex: 0 1 auto; width: auto; justify-content: end }
.person select { width: auto }
.sign-in { width: 100%; max-width: 24rem; margin-inline: auto }
.signed-out { visibility: hidden }
.sign-in-again { width: 26rem; border: 0; background: none; box-shadow: none }
.sign-in-again[open] { display: grid; gap: 1rem }
.sign-in-again > .row { order: -1 }
.sign-in-again::backdrop { background: var(--background) }
fieldset[name=code] { display: contents }

/* A meet */
.event-cards { display: grid; grid-template-columns: repeat(auto-fit, minmax(17rem, 1fr)); gap: 1rem; padding: 0; list-style: none }
.board.event-card { position: relative; display: grid; gap: .5rem; align-content: start; margin: 0; padding: 1rem 1.25rem }
.event-card > * { margin: 0 }
.event-card h2 a { color: inherit; text-decoration: none }
.event-card h2 a::after { content: ""; position: absolute; inset: 0 }
.event-card:hover, .event-card:focus-within { border-color: var(--water) }
.cut-time { display: flex; align-items: baseline; gap: .6rem }
.cut-time b { font-size: 1.9rem }
.flags { display: flex; flex-wrap: wrap; gap: .25rem 1rem; padding: 0; list-style: none }
.flags li { margin: 0 }
.finder > footer { padding: .6rem 1rem }
.start-list { min-height: 9rem; font-family: var(--font-digits) }

/* The board */
.board { padding: 0; border: 1px solid var(--border); border-radius: calc(var(--radius) * 1.5); background: var(--card); box-shadow: 0 0 2.5rem -1rem #22d3ee55; overflow: hidden }
.board > header { display: flex; flex-wrap: wrap; align-items: center; gap: .75rem; min-height: 3.5rem; padding: .5rem 1rem; margin: 0 }
.digits { font-family: var(--font-digits); font-variant-numeric: tabular-nums; white-space: nowrap }
.digits svg { vertical-align: -.12em; margin-right: .3em }
.reading-pad { color: var(--water); text-shadow: 0 0 .7em #3ee0f788 }
.doubtful { color: var(--red); text-shadow: 0 0 .7em #ff7d8a88 }
.doubt-key svg { margin-right: .4em; color: var(--red) }
.heat .doubt-key { margin: 0; padding: .6rem 1rem }
.unlit { color: var(--muted-foreground); opacity: .6 }
.lane-number { display: inline-grid; place-items: center; width: 1.75rem; height: 1.75rem; border: 1px solid #3ee0f755; border-radius: 50%; color: var(--water); font-family: var(--font-digits) }
.swimmer a, .move a, .crumbs a { color: inherit; text-decoration: none }
.swimmer a:hover, .move a:hover, .crumbs a:hover { color: var(--water); text-decoration: underline }
.crumbs a { color: var(--water) }
.board :is(th, td) { padding-inline: .6rem; background: none; vertical-align: middle }
.board tbody tr:hover { background: var(--muted) }
.board :has(> table) { background: none }
.board :is(th, td):first-child { padding-left: 1rem }
.board :is(th, td):last-child { padding-right: 1rem }
.totals { display: flex; gap: 2rem; white-space: nowrap }
.totals > div { padding: 0; border: 0 }
.swimmer small { color: var(--muted-foreground); font-weight: 400 }
.time-fields { display: grid; grid-template-columns: repeat(3, 1fr); gap: .75rem }
.time-fields > :first-child { grid-column: 1 / -1 }
.time-fields > :first-child input { font-size: 1.5rem }
.time-fields input, .time-field { font-family: var(--font-digits); color: var(--amber) }

/* History */
.timeline { display: grid; gap: 0; margin: 0; padding: 0; list-style: none }
.entry { --tone: var(--muted-foreground); position: relative; display: grid; grid-template-columns: 2rem minmax(0, 1fr); gap: .75rem; margin: 0; padding-bottom: 1.25rem }
.entry:not(:last-child)::before { content: ""; position: absolute; left: 1rem; top: 2rem; bottom: 0; border-left: 1px solid var(--border) }
.entry-mark { display: grid; place-items: center; width: 2rem; height: 2rem; border: 1px solid var(--tone); border-radius: 50%; color: var(--tone); box-shadow: 0 0 .9rem -.3rem var(--tone) }
.entry-body { display: grid; gap: .35rem; justify-items: start; align-content: start; padding-top: .3rem; overflow-wrap: anywhere }
.entry-body > * { margin: 0 }
.entry h3 { font-size: 1rem }
.entry-number { color: var(--muted-foreground); font-size: .8rem; font-weight: 400 }
.entry-detail { font-family: var(--font-digits); font-size: .9rem }
.list-lines { font-family: var(--font-digits); font-size: .9rem; overflow-wrap: anywhere }
.list-lines p { margin: 0; padding-left: 2ch; text-indent: -2ch }
.signed { display: flex; flex-wrap: wrap; gap: 0 .75em; color: var(--muted-foreground); font-size: .82rem }
.entry-heat, .entry-relisting, .entry-resizing { --tone: var(--water) }
.entry-disqualification { --tone: var(--red) }
.entry-proposal, .entry-correction, .entry-reversal { --tone: var(--amber) }
.entry-swim_off { --tone: var(--violet) }
.entry-reinstatement, .entry-declaration { --tone: var(--green) }
.reason { padding-left: .6rem; border-left: 2px solid var(--tone, var(--border)) }
.moves { display: grid; gap: .25rem; margin: 0; padding: 0; list-style: none; font-size: .9rem }
.move { --tone: var(--muted-foreground); display: flex; gap: .4rem; margin: 0 }
.move svg { flex: none; margin-top: .2em; color: var(--tone) }
.move em { color: var(--tone); font-style: normal }
.move small { color: var(--muted-foreground); white-space: nowrap }
.move-into_final { --tone: var(--green) }
.move-into_swim_off { --tone: var(--violet) }
.move-out_of_final { --tone: var(--red) }
.signer { color: var(--foreground); opacity: .8 }
.many-moves { padding: 0; border: 0; font-size: .9rem }
.many-moves summary { padding: 0; color: var(--water); font-weight: 400 }
.many-moves .moves { margin-top: .35rem }
.ripple { margin: 0; color: var(--muted-foreground); font-size: .85rem }

/* Standings */
.is-in_final { --tone: var(--green) }
.is-reserve { --tone: var(--water) }
.is-withdrawn, .entry-withdrawal { --tone: var(--orange) }
.is-pending { --tone: var(--amber) }
.is-swim_off { --tone: var(--violet) }
.is-disqualified { --tone: var(--red) }
.is-out, .is-no_time, .is-waiting { --tone: var(--muted-foreground) }
.place { color: var(--tone); font-size: 1.15rem; font-weight: 700 }
.is-in_final .place, .is-swim_off .place { text-shadow: 0 0 .7em var(--tone) }
.official { font-size: 1.15rem; font-weight: 700 }
.lit { color: var(--amber); text-shadow: 0 0 .15em #ffc24766, 0 0 .8em #ff9d0099 }
.struck { color: var(--red); font-weight: 400 }
.lamp { display: inline-flex; align-items: center; gap: .5em; color: var(--tone); font-size: .85rem; white-space: nowrap }
.lamp::before { content: ""; width: .5em; height: .5em; border-radius: 50%; background: var(--tone); box-shadow: 0 0 .6em var(--tone) }
.lamp.provisional::before { background: none; box-shadow: inset 0 0 0 1px var(--tone) }
.tag { display: inline-block; margin-left: .5em; padding: 0 .45em; border: 1px solid color-mix(in srgb, var(--tone) 50%, transparent); border-radius: 1em; color: var(--tone); font-size: .7rem; font-weight: 400 }
.reserve-note { color: var(--water); font-size: .8rem }
.yours { --tone: var(--water) }
.above-cut td { border-bottom: 2px solid var(--water) }
.eyebrow { margin: 0; color: var(--muted-foreground); font-size: .75rem; font-weight: 600; letter-spacing: .1em; text-transform: uppercase }
.standings tr.is-in_final { background: linear-gradient(90deg, #4ff0a614, transparent 30%) }
.standings tr.is-swim_off { background: linear-gradient(90deg, #d0a2ff22, transparent 60%) }

/* Rulings */
.ruling { width: 34rem }
.field { display: grid; gap: .35rem }
.forecast { display: grid; gap: .5rem; padding: .75rem 1rem; border: 1px solid var(--border); border-radius: var(--radius); background: var(--background) }
.notice { --tone: var(--amber); display: grid; gap: .5rem; justify-items: start; padding: .75rem 1rem; border: 1px solid color-mix(in srgb, var(--tone) 55%, transparent); border-radius: var(--radius); background: color-mix(in srgb, var(--tone) 6%, var(--background)) }
.notice > :where(:not(dialog)) { margin: 0 }
.call { display: flex; flex-wrap: wrap; align-items: center; gap: .75rem }
.call > svg { flex: none; font-size: 1.25rem; color: var(--tone) }
.call > div:first-of-type { flex: 1 1 14rem; display: grid; gap: .15rem }
.call p { margin: 0 }
.call .entry-detail, .forecast .entry-detail { margin: 0; color: var(--amber); font-size: 1rem }
.call .entry-detail { white-space: nowrap }
.forecast .entry-detail { overflow-wrap: anywhere }
.swim-off { --tone: var(--violet) }
.reserve-tie { --tone: var(--water) }
.final-notice { --tone: var(--muted-foreground) }
.final-notice.is-declared { --tone: var(--green) }
.list-links { --gap: 0 1rem }
.entry .supersedes { color: var(--amber); font-size: .9rem }
.finish-order .digits { margin-right: .75rem }
.problem { --tone: var(--red) }

/* A swimmer's story */
.scoreboard { display: grid; grid-template-columns: 1.3fr 1.7fr repeat(4, 1fr) }
.scoreboard > div { display: grid; gap: .35rem; align-content: start; padding: 1.1rem min(1.25rem, 1.4vw) }
.scoreboard > div + div { border-left: 1px solid var(--border) }
.scoreboard dd { margin: 0; font-size: 1.25rem; line-height: 1.1 }
.scoreboard .place, .scoreboard .official { font-size: 2.6rem }
.impact { display: flex; flex-wrap: wrap; align-items: baseline; gap: .2rem .75rem; padding: .45rem .75rem; border: 1px solid color-mix(in srgb, var(--tone) 45%, transparent); border-radius: var(--radius); background: color-mix(in srgb, var(--tone) 9%, var(--card)) }
.impact em { color: var(--tone); font-style: normal }
.impact b { color: var(--tone); font-size: 1.05rem }
.notes .eyebrow svg { margin-right: .5em; vertical-align: -.12em }
.note { display: grid; gap: .2rem }
.notes p { margin: 0 }
.note-text { white-space: pre-wrap; overflow-wrap: anywhere }
.place-chart { margin: 0 }
.plot { position: relative; height: 8rem; margin: 2.25rem 0 3.75rem }
.plot ol { display: flex; height: 100%; margin: 0; padding: 0; list-style: none }
.plot li { position: relative; flex: 1; margin: 0; text-align: center }
.step { position: absolute; inset-inline: 2px; translate: 0 -100%; border-bottom: 3px solid var(--tone); color: var(--tone); text-shadow: 0 0 .7em var(--tone) }
.step.below { translate: none; border-top: 3px solid var(--tone); border-bottom: 0 }
.plot small { position: absolute; inset-inline: 0; top: calc(100% + 1.9rem); color: var(--muted-foreground); font-size: .68rem; white-space: nowrap }
.cut-line { position: absolute; inset-inline: 0; border-top: 1px dashed #3ee0f7aa }
@media (max-width: 62rem) {
  .scoreboard { grid-template-columns: repeat(4, 1fr) }
  .scoreboard > div, .scoreboard > div + div { padding: .75rem .6rem; border: 0 }
  .scoreboard .headline-figure { grid-column: span 2 }
  .scoreboard dd { font-size: 1rem }
  .scoreboard .place, .scoreboard .official { font-size: 2.1rem }
  .scoreboard dt { letter-spacing: .03em }
}

/* A final's start list */
.final-list { overflow-wrap: anywhere }
.final-list h1 a { color: inherit; text-decoration: none }
.final-list .list-number { color: var(--foreground); font-size: 1.15rem; font-weight: 600 }
.final-list .eyebrow { margin-top: 1.5rem }
.lanes :is(th, td) { min-width: 0 !important }
.reserves { padding: 0; list-style: none }
.superseded b { font-size: 1.15rem }
@media print {
  :root:has(.final-list), body:has(.final-list) { background: white }
  .shell:has(.final-list) > header, .screen-only { display: none }
  .final-list { padding: 0 }
  .final-list * { color: black !important; text-shadow: none }
  main.final-list > :not(header) { margin: .6rem 0 0 !important }
  .final-list > header { margin: 0 }
  .final-list h1 { font-size: 16pt }
  .final-list :is(.board, .notice, .lane-number) { border-color: black; background: none; box-shadow: none }
  .final-list .superseded { border-width: 4px }
  .lanes :is(table, td), .reserves { height: auto; font-size: min(11pt, 340pt / sqrt(var(--letters))); line-height: 1.2 }
  .lanes td { padding-block: .2rem }
  .crowded li { display: inline; margin-right: 1em }
}

/* On a phone, the tables keep what's read at a glance, and each lane of a heat becomes a block. */
@media (max-width: 44rem) {
  .totals { gap: 1.25rem }
  .totals dt { font-size: .8rem }
  .totals dd { font-size: 1.35rem }
  .standings :is(th, td):is(:nth-child(3), :nth-child(n + 5)) { display: none }
  .finder :is(th, td):is(:nth-child(2), :nth-child(5)) { display: none }
  .heat thead { display: none }
  .heat :is(table, tbody) { display: block; min-width: 0 }
  .heat tbody tr { display: grid; grid-template-columns: 2.25rem repeat(4, 1fr); gap: .4rem .25rem; align-items: center; height: auto; padding: .6rem .75rem; border-top: 1px solid var(--border) }
  .board.heat tbody td { display: block; width: auto; min-width: 0; max-width: none; height: auto; padding: 0; border: 0; text-align: left; overflow: visible }
  .heat td:nth-child(1) { grid-row: 1 / 3 }
  .heat td:nth-child(2) { grid-column: 2 / 5 }
  .heat td:nth-child(7) { grid-area: 1 / 5; justify-self: end }
  .heat td:nth-child(8) { grid-column: 2 / -1 }
  .heat td:nth-child(8):not(:has(button)) { display: none }
}

/* Four readings don't fit across an upright phone. */
@media (max-width: 30rem) {
  .scoreboard { grid-template-columns: 1fr 1fr }
  .scoreboard .headline-figure { grid-column: auto }
  .scoreboard .place, .scoreboard .official { font-size: min(2.1rem, 8vw) }
  .heat tbody tr { grid-template-columns: 2.25rem 1fr 1fr }
  .heat td:nth-child(1) { grid-row: 1 / 4 }
  .heat td:nth-child(2) { grid-column: 2 }
  .heat td:nth-child(7) { grid-area: 1 / 3; justify-self: start }
}
