@import "stet/look";

/* The page is a scoreboard in a dark pool hall. The build works out its colors from this one. */
@palette { color: #22d3ee }

:root {
  --radius: 8px;
  --font-digits: ui-monospace, "SF Mono", "Cascadia Mono", Menlo, Consolas, "Liberation Mono", monospace;
  --water: #3ee0f7;
  --amber: #ffc247;
  --green: #4ff0a6;
  --red: #ff7d8a;
  --violet: #d0a2ff;
}

@media screen {
  :root { --background: #040b14; --card: #091624; --popover: #0c1c2d; --border: #17304a }
  body { background: radial-gradient(70rem 26rem at 50% -6rem, #0b3550, transparent) no-repeat var(--background) }
}

/* The frame */
.wordmark { display: inline-flex; align-items: center; gap: .5rem; color: var(--water); font-weight: 700; white-space: nowrap; text-shadow: 0 0 .9em #3ee0f799 }
.me { display: flex; align-items: center; gap: .5rem; color: inherit; text-decoration: none; line-height: 1.2 }
.me small { display: block; color: var(--muted-foreground) }
.with-aside { display: grid; grid-template-columns: minmax(0, 1fr) 23rem; gap: 1.5rem; align-items: start }
@media (max-width: 62rem) { .with-aside { grid-template-columns: minmax(0, 1fr) } }

/* Accounts */
.doorway { padding-top: 12vh }
.person { flex-wrap: wrap }
.person select { width: auto }
.sign-in { width: 100%; max-width: 24rem; margin-inline: auto }
.signed-out { visibility: hidden }
.sign-in-again { width: 26rem; border: 0; background: none; box-shadow: none }
.sign-in-again[open] { display: grid; gap: 1rem }
.sign-in-again > .row { order: -1 }
.sign-in-again::backdrop { background: var(--background) }
fieldset[name=code] { display: contents }

/* A meet */
.event-cards { display: grid; grid-template-columns: repeat(auto-fill, minmax(17rem, 1fr)); gap: 1rem; padding: 0; list-style: none }
.event-card { position: relative; display: grid; gap: .75rem; align-content: start }
.start-list { min-height: 9rem; font-family: var(--font-digits) }
