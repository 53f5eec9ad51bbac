@import "stet/look";

/* The red of Armenian bole, on warm grays. */
@palette { color: #9c4221; gray: warm }

:root {
  --font-heading: "Iowan Old Style", "Palatino Linotype", Palatino, "Book Antiqua", Georgia, serif;
  --radius: 0.5rem;
}

h2 { font-family: var(--font-heading); font-size: 1.2rem }

/* The frame */
.brand { font-family: var(--font-heading); font-size: 1.25rem }
.me { justify-content: space-between; flex-wrap: nowrap }
.me a { display: flex; align-items: center; gap: 0.5rem; min-width: 0; color: inherit; text-decoration: none }
.me a .wide-only { overflow: hidden; text-overflow: ellipsis; white-space: nowrap }
.me button { flex: none }
@media (width < 24rem) { .shell nav a { font-size: 0.625rem } }

/* Cards */
.cards { display: grid; grid-template-columns: repeat(auto-fill, minmax(min(19rem, 100%), 1fr)); gap: 1rem; padding: 0; list-style: none }
.cards > li { margin: 0 }
.pictured { display: flex; align-items: start; gap: 1rem }
.pictured > :last-child { display: grid; gap: 0.2rem; flex: 1; min-width: 0; overflow-wrap: anywhere }
.pictured :is(h2, h3, p) { margin: 0 }

/* Forms */
.form-card { max-width: 30rem }
.size-picker { display: flex; flex-wrap: wrap; gap: 0.5rem }
.choice { display: flex; align-items: center; gap: 0.6rem; margin: 0; padding: 0.5rem 0.8rem; border: 1px solid var(--border); border-radius: var(--radius); background: var(--card); cursor: pointer }
.choice:has(:checked) { border-color: var(--primary); box-shadow: 0 0 0 1px var(--primary) }
.wide-form { max-width: none }
.inline-form > button { margin-top: 1.65rem }
.inline-form > div { flex: 0 1 7rem }
.prior-coats > button { justify-self: start }
.prior-coat { display: flex; align-items: start; gap: 0.5rem; flex: 1; min-width: 0; padding-block: 0.25rem }
.prior-coat > div { display: grid; grid-template-columns: repeat(auto-fit, minmax(8.75rem, 1fr)); gap: 0.5rem; flex: 1; min-width: 0 }
.prior-coat > button { margin-top: 1.65rem }

/* The catalog */
.offer { justify-items: start; align-items: start }
.finish { display: flex; flex-direction: column; gap: 1rem }
.finish footer { margin-top: auto }
.coat-choices { display: flex; flex-wrap: wrap; gap: 0.5rem }
.coat-row { flex: 1; flex-wrap: nowrap }
.finish-tree { max-height: 36rem }
.finish-tree .badge { margin-inline-start: 0.75rem }
.recipe { margin: 0; padding: 0; list-style: none }
.recipe li { display: flex; align-items: center; justify-content: space-between; gap: 1rem; margin: 0; padding-block: 0.3rem; border-top: 1px solid var(--border) }
.recipe small { color: var(--muted-foreground); white-space: nowrap }
.tones { display: grid; grid-template-columns: repeat(auto-fill, minmax(8.5rem, 1fr)); gap: 0.5rem }
.tones label { display: flex; align-items: center; gap: 0.4rem; margin: 0 }
.size-chips { display: flex; flex-wrap: wrap; gap: 0.5rem; padding: 0; list-style: none }
.size-chips li { display: flex; align-items: center; gap: 0.25rem; margin: 0; padding: 0.125rem 0.25rem 0.125rem 0.75rem; border: 1px solid var(--border); border-radius: var(--radius); background: var(--card) }

/* Drawings */
.strip { display: flex; gap: 3px; height: 0.8rem; print-color-adjust: exact }
.strip span { flex: 1; border: 1px solid rgb(60 40 20 / 0.4); border-radius: 3px; background: currentColor }
.strip .coat-drying { background: repeating-linear-gradient(135deg, currentColor 0 4px, color-mix(in srgb, currentColor 60%, #5a4630) 4px 6px) }
.strip .coat-to_come { border: 1px dashed var(--input); background: color-mix(in srgb, currentColor 15%, transparent) }
.panel-picture { display: flex; justify-content: center; flex: none; width: var(--picture, 5rem); height: var(--picture, 5rem); print-color-adjust: exact }
.wood {
  position: relative;
  overflow: hidden;
  min-width: 25%;
  border-radius: 2px;
  background: repeating-linear-gradient(92deg, #b9884f 0 3px, #c4955c 3px 7px, #ab7a44 7px 8px, #bf8f56 8px 13px);
  box-shadow: 0 0 0 1px rgb(60 40 20 / 0.35), 2px 2px 0 #8a6035, 3px 4px 6px rgb(40 20 0 / 0.25);
}
.wood.missing { border: 1px dashed var(--input); background: none; box-shadow: none }
.wood span { position: absolute; inset: 0 0 auto; box-shadow: 0 1px 1px rgb(60 40 20 / 0.35) }
.swatch { display: inline-block; flex: none; width: 1em; height: 1em; border-radius: 0.25em; box-shadow: inset 0 0 0 1px rgb(60 40 20 / 0.35); print-color-adjust: exact }
.coat-name { display: inline-flex; align-items: center; gap: 0.5em }

/* Orders and panels */
.order-card { position: relative; display: flex; flex-direction: column }
.order-card:hover { border-color: var(--primary) }
.order-card h2 a { color: inherit; text-decoration: none }
.order-card h2 a::after { content: ""; position: absolute; inset: 0; z-index: 1 }
.order-card .strip { margin-top: auto }
td .strip { width: 7rem }
td .strip span { max-width: 1.1rem }
.finish-options { margin-block: 1.25rem }
#order-form { scroll-margin-block: 5rem }
.finish-option { --picture: 4rem; align-items: start; gap: 0.6rem; padding: 1rem }
.finish-option > .about { display: grid; gap: 0.2rem; flex: 1; min-width: 0; overflow-wrap: anywhere }
.finish-option strong { font-family: var(--font-heading); font-size: 1.1rem }
.quote { font-size: 0.875rem; font-weight: 500 }
.change-finish { overflow-wrap: anywhere }
.change-finish :is(h2, p) { margin-block: 0 }
.change-finish fieldset { display: grid; grid-template-columns: minmax(0, 1fr); gap: 0.5rem }
.change-finish .alert { position: sticky; bottom: 0 }
.new-finish { display: block; padding: 0 }
.new-finish label { --picture: 3rem; display: flex; margin: 0; padding: 0.75rem; cursor: inherit }
.new-finish:has(input:disabled) { background: var(--muted); cursor: default }
.new-finish form { max-width: none; margin: 0; padding: 0 0.75rem 0.75rem }
.new-finish button { width: 100%; height: auto; padding-block: 0.5rem; white-space: normal }
.order-extras { display: grid; grid-template-columns: minmax(0, 1fr); gap: 1rem }
@media (width > 48rem) { .order-extras { grid-template-columns: 14rem minmax(0, 1fr) } }
.overview { --picture: 9rem }
.columns { --column-width: 20rem; align-items: start }
.overview h2 { font-size: 1.4rem }
.badge.underway { color: light-dark(#2c4f7c, #b5cdf0); background: light-dark(#e4edf8, #22334a) }
.note { font-style: italic; white-space: pre-wrap; overflow-wrap: anywhere }
blockquote.note { margin: 0; padding: 0.75rem 1rem; border-radius: var(--radius); background: var(--muted) }
.timeline { margin: 0; padding: 0; list-style: none }
.timeline li { position: relative; display: flex; align-items: start; gap: 0.9rem; margin: 0; padding-bottom: 1.1rem }
.timeline li:last-child { padding-bottom: 0 }
.timeline li:not(:last-child)::before { content: ""; position: absolute; inset: 1.7rem auto 0.2rem 0.7rem; border-left: 2px solid var(--border) }
.timeline .swatch { font-size: 1.5rem }
.timeline li > div { display: grid; flex: 1 }
.timeline small { color: var(--muted-foreground) }
.timeline .coat-to_come .swatch { opacity: 0.55 }
.timeline .coat-to_come strong { font-weight: normal }

/* Today */
.day-stats { grid-template-columns: repeat(4, minmax(0, 1fr)); column-gap: 1rem }
.bench { display: grid; grid-template-columns: minmax(0, 1fr); gap: 2rem; align-items: start; margin-top: 1rem }
@media (width > 68rem) { .bench { grid-template-columns: minmax(0, 3fr) minmax(0, 2fr) } }
.bench > .stack { gap: 1.75rem }
.bench section { display: grid; grid-template-columns: minmax(0, 1fr); gap: 0.6rem; margin: 0; padding: 0; border: 0 }
.bench section > * { margin: 0 }
.bench .list small { overflow: visible; white-space: pre-wrap; overflow-wrap: anywhere }
.bench ul.card { padding-block: 0.25rem }
.bench ul:empty { display: none }
.bench .empty { padding-block: 1.5rem; border: 1px dashed var(--border); border-radius: var(--radius) }
.first-steps ol { display: grid; gap: 0.5rem; margin: 0 }
.batch { padding-bottom: 0.25rem }
.batch h3 { margin: 0 }
.job { --picture: 3rem; flex-wrap: nowrap }
.job > .panel-picture { align-self: start }
.job > div { display: grid; flex: 1; min-width: 0 }
.last-day { justify-self: start; margin-block: 0.2rem }
.last-day.warning { font-weight: 700; box-shadow: inset 0 0 0 1px currentColor }
.job a { font-weight: 600 }
.branches { display: flex; flex-wrap: wrap; gap: 0.4rem; margin-top: 0.4rem }
.branches .muted { font-weight: normal }

/* The calendar */
.weekdays { display: grid; grid-template-columns: repeat(auto-fill, minmax(8.5rem, 1fr)); gap: 0.5rem }
.weekdays .field-error { grid-column: 1 / -1 }
.closure-days { display: grid; grid-template-columns: repeat(auto-fit, minmax(8.75rem, 1fr)); gap: 0.5rem }
.closures { padding-block: 0.25rem }
.closures li { flex-wrap: nowrap }
.closures li > div, .closures small { min-width: 0; white-space: normal; overflow-wrap: anywhere }
#made-late { display: block; overflow-wrap: anywhere; scroll-margin-block: 5rem }
#made-late ul { max-height: 16rem; margin: 0.5rem 0 0; overflow-y: auto }

/* The plan */
.plan { padding: 0; list-style: none }
.plan-day { display: grid; grid-template-columns: minmax(0, 1fr); gap: 0.6rem 1rem; margin: 0; padding: 0.8rem 0.75rem; border-top: 1px solid var(--border); overflow-wrap: anywhere }
.plan-day.idle { grid-template-columns: auto minmax(0, 1fr); align-items: baseline }
.plan-day.closed { background: var(--muted) }
.plan-day :is(h2, h3, p, ul, li) { margin: 0 }
.plan-day h2 { min-width: 7rem; font-size: 1.05rem }
.plan-day h2 .badge { font-family: var(--font-sans) }
.plan-day h3 { display: flex; align-items: center; gap: 0.5rem; font-size: 1em }
.plan-day h3 .badge { flex: none }
.plan-day > div { display: grid; grid-template-columns: repeat(auto-fit, minmax(min(16rem, 100%), 1fr)); gap: 0.8rem 1.5rem }
.plan-day ul { display: grid; grid-template-columns: repeat(auto-fill, minmax(min(10rem, 100%), 1fr)); gap: 0.2rem 0.75rem; padding: 0.3rem 0 0; list-style: none }
.planned-ready ul { grid-template-columns: repeat(auto-fill, minmax(min(16rem, 100%), 1fr)) }
@media (width > 48rem) { .plan-day, .plan-day.idle { grid-template-columns: 11rem minmax(0, 1fr) } }

/* Signing in */
.rack { --picture: min(5rem, 17vw); display: flex; justify-content: center }
.welcome { display: flex; flex-direction: column; justify-content: center; gap: 1.5rem; min-height: 100dvh; padding: 1rem }
.sign-in { width: 100%; max-width: 24rem; margin-inline: auto }
.signed-out { visibility: hidden }
.sign-in-again { width: 26rem; border: 0; background: none; box-shadow: none }
.sign-in-again[open] { display: grid; gap: 1rem }
.sign-in-again > .row { order: -1 }
.sign-in-again::backdrop { background: var(--background) }
fieldset[name=code] { display: contents }
