@import "stet/look";

/* A ledger's green, on warm paper. */
@palette { color: #256650; gray: warm }

:root {
  --font-heading: "Iowan Old Style", "Palatino Linotype", Palatino, Charter, Georgia, serif;
  --radius: 0.5rem;
}

/* Signing in */
.sign-in { width: 100%; max-width: 24rem; margin-inline: auto }
main > .sign-in { margin-top: 10vh }
.sign-in hgroup > svg { width: 2.5rem; height: 2.5rem; margin-bottom: 0.5rem; color: var(--primary-text) }
.signed-out { visibility: hidden }
.sign-in-again { width: 26rem; border: 0; background: none; box-shadow: none }
.sign-in-again[open] { display: grid; gap: 1rem }
.sign-in-again > .row { order: -1 }
.sign-in-again::backdrop { background: var(--background) }

/* On a tablet, a bookkeeper's links only fit in the bar without their icons. */
@media (48rem <= width < 60rem) {
  .shell > header nav svg { display: none }
}

/* A screen that's one column of panels */
main.reading { max-width: 48rem }

/* A title, with the money that it's about at the end of its line */
.titled { display: flex; align-items: start; gap: 0.75rem }
.titled hgroup { flex: 1; gap: 0; min-width: 0; overflow-wrap: anywhere }
.titled h2 { font-size: 1.125rem }
.total, .stats dt + dd { font-family: var(--font-heading); font-variant-numeric: lining-nums tabular-nums; white-space: nowrap }
.total { font-size: 1.375rem; font-weight: 600; line-height: 1.2 }

/* A colleague's question */
.question { border-top: 3px solid var(--primary) }
.question > form { gap: 0.75rem; max-width: none }
.question .segmented { justify-self: start }
.question textarea { min-height: 3.5rem }
.question > form > footer { justify-content: start; align-items: center; margin: 0; padding: 0; border: 0 }

/* What "Same as last time for all" is about to save */
dialog.repeats { width: 36rem }
.offers { --gap: 1.25rem; margin-block: 1rem }
.offers > article { --gap: 0.5rem }
.offers hgroup { gap: 0; overflow-wrap: anywhere }
.offers h3 small { color: var(--muted-foreground); font-weight: normal }
.offers hgroup q { color: var(--foreground); white-space: pre-wrap }

/* The board */
.desks { display: grid; grid-template-columns: repeat(auto-fill, minmax(min(22rem, 100%), 1fr)); gap: 1rem; align-items: start }
.stats + .desks { margin-top: 1.75rem }
.desk details:last-of-type { border-bottom: 0 }
.desk summary { display: flex; align-items: center; gap: 0.5rem }
.desk summary small { display: block; font-weight: normal }

/* Charges, ruled like a statement */
.lines { margin: 0; padding: 0; list-style: none; border-top: 1px solid var(--border) }
.lines > li { border-bottom: 1px solid var(--border) }
.lines > li > * { display: flex; align-items: center; gap: 0.75rem; padding-block: 0.5rem; font-weight: normal }
.lines label { cursor: pointer }
.left-out :is(.merchant, .amount) { color: var(--muted-foreground); text-decoration: line-through }
.day { flex: none; width: 6.5rem; color: var(--muted-foreground) }
.merchant { flex: 1; min-width: 0; overflow-wrap: anywhere }
@media (width < 32rem) {
  .lines .day { width: 3.25rem; font-size: 0.8125rem; line-height: 1.25 }
}
.amount { font-variant-numeric: tabular-nums; white-space: nowrap }

/* Why a question changed hands */
.remarks { display: grid; gap: 0.5rem; margin: 0; padding: 0.75rem 1rem; list-style: none; background: var(--muted); border-radius: var(--radius) }
.remarks p { display: flex; flex-wrap: wrap; gap: 0 0.5rem; margin: 0; font-weight: 500 }
.remarks time { color: var(--muted-foreground); font-weight: normal }
.remarks q { white-space: pre-wrap; overflow-wrap: anywhere }

/* Answers that were taken back or sent back */
.earlier small { display: block }
.earlier p { overflow-wrap: anywhere }
td .earlier { margin-block: 0.25rem; padding: 0.5rem 0.75rem }

/* A new charge's fields are in one row, like a line of the statement. */
@media (width >= 52rem) {
  form.entry { display: grid; grid-template-columns: 1.2fr 10.5rem 2fr 8rem auto; align-items: start; max-width: none }
  form.entry > button { margin-top: 1.65rem }
  form.entry > .form-error { grid-column: 1 / -1 }
}

/* An answer's own words */
.explanation blockquote { margin: 0; padding-inline-start: 0.875rem; border-inline-start: 3px solid var(--primary); color: inherit; font-size: 1.0625rem; white-space: pre-wrap; overflow-wrap: anywhere }

/* A colleague's own answers */
.my-answers li > div { min-width: 0; overflow-wrap: anywhere }
.my-answers p { margin: 0 }
.outcome { flex: none; width: 5.5rem; text-align: end }
.suggestion { display: block; max-width: 100%; overflow: hidden; text-align: start; text-overflow: ellipsis; white-space: nowrap }

/* A merchant's name or beginning, which may be long */
.badge.named, .beginnings .badge { max-width: 100%; white-space: normal; overflow-wrap: anywhere }

/* An answer in a table */
.words { overflow-wrap: anywhere }

/* A row's dialog is drawn inside its cell, and shouldn't take that cell's layout. */
td dialog { text-align: start; white-space: normal }

/* Pasted charges */
dialog.paste { width: 40rem }
.paste form { max-width: none }
.paste textarea { max-height: 10rem }
.preview { max-height: 12rem; overflow: auto }
.preview ul { margin: 0; padding: 0; list-style: none }
.line-number { flex: none; min-width: 3.75rem; font-weight: 500 }

/* Named merchants */
dialog.naming { width: 34rem }
.naming form { max-width: none }
.naming hgroup, .naming .alert { overflow-wrap: anywhere }
.naming textarea { max-height: 10rem }
.beginnings { --gap: 0.25rem }
.texts .preview { margin-top: 0.25rem }

/* The list of people */
.people > li { align-items: center }
.people > li > div { min-width: 0; overflow-wrap: anywhere }
.menu-slot { flex: none; width: 2rem }
