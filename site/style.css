@import "stet/look";

@palette { color: #1f5fa8; gray: warm }

:root { --font-heading: "Iowan Old Style", Charter, "Bitstream Charter", Georgia, serif }

.short-form { max-width: 28rem }
.pair { display: grid; grid-template-columns: 1fr 1fr; gap: 1rem }

/* Signing in */
.sign-in { width: 100%; max-width: 24rem; margin-inline: auto }
.signed-out { visibility: hidden }
.sign-in-again { width: 26rem; border: 0; background: none; box-shadow: none }
.sign-in-again[open] { display: grid; gap: 1rem }
.sign-in-again > .row { order: -1 }
.sign-in-again::backdrop { background: var(--background) }
fieldset[name=code] { display: contents }

/* A setting's name and purpose go beside its fields. */
.setting { display: grid; grid-template-columns: minmax(0, 18rem) minmax(0, 38rem); gap: 1rem 3rem; align-items: start }
.setting > * { margin: 0 }
.setting hgroup p { color: var(--muted-foreground); font-size: .9em }
@media (width < 48rem) { .setting { grid-template-columns: minmax(0, 1fr) } }

form.settings { max-width: none; gap: 2rem }
.setting input[type=date] { max-width: 12rem }
.departure-fields { display: grid; grid-template-columns: repeat(auto-fill, minmax(4.6rem, 1fr)); gap: .75rem }
.departure-fields input { width: 100%; text-align: end }

/* A sheet */
form.sheet { max-width: none; gap: 2rem }
input.count { width: 5.5rem; text-align: end; font-variant-numeric: tabular-nums }
.sheet-buttons {
  justify-content: end; align-items: center;
  padding-block: .75rem; border-top: 1px solid var(--border); background: var(--background);
}
/* A phone has its navigation at the bottom, so the buttons only follow on a wider screen. */
@media (width >= 60rem) {
  .sheet-buttons { position: sticky; bottom: 0; z-index: 3; margin-inline: -.75rem; padding-inline: .75rem }
  :root:has(.sheet-buttons) { scroll-padding-bottom: 5rem }
}
form.sheet > section { margin-top: 0 }
.grade-table tr:has(.check.danger) { --row-background: var(--destructive-soft) }
.grade-table .field-error { max-width: 9rem; margin-inline-start: auto; white-space: normal; text-wrap: balance }
/* The fields mustn't move as the checks beside them change. */
@media (width >= 60rem) { .grade-table th:last-child { width: 28% } }
.check.danger { color: var(--destructive); font-weight: 600 }
.sheet-buttons > span { margin-inline-end: auto }
.last-accepted { max-width: 36rem }
.last-accepted :is(th, th *) { white-space: normal }
.year-end .step { font-weight: 600 }

/* Moving up. The bars and their legend share these colors. */
.staying { --fill: color-mix(in oklab, var(--chart-1) 40%, var(--background)) }
.unused { --fill: color-mix(in oklab, var(--chart-1) 30%, var(--background)) }
.new { --fill: var(--chart-1) }
.excess { --fill: var(--destructive-fill) }
.bar { display: flex; height: .45rem; border-radius: 1rem; overflow: hidden; background: var(--accent) }
.bar i { background: var(--fill) }
.bar .excess { flex: 1 }
.legend { display: flex; gap: 1rem; padding: 0; list-style: none; font-size: .85em }
.legend li { margin: 0 }
.legend li::before { content: ""; display: inline-block; width: .7em; height: .7em; margin-inline-end: .4em; border-radius: 2px; background: var(--fill) }
.room { display: grid; gap: .15rem; min-width: 4.6rem; margin: -.2rem 0; padding: .35rem .45rem; border-radius: var(--radius); color: var(--muted-foreground); font-variant-numeric: tabular-nums }
.compact .room { min-width: 0; font-size: .85em }
.moving-up :is(td, th):not(:first-child) { padding-inline: .15rem }
.moving-up th:not(:first-child) > *, .leaving { padding-inline: .45rem }
.room b { color: var(--foreground) }
.room.full small { color: var(--success); font-weight: 600 }
.room.over { background: var(--destructive-soft) }
.room.over :is(b, small) { color: var(--destructive); font-weight: 600 }
.note { white-space: pre-wrap; overflow-wrap: anywhere }
/* A question may quote a note. */
dialog p { overflow-wrap: anywhere }

/* The accepted places */
.hero { max-width: 44rem; padding-block: 1rem }
.hero h1 { font-size: clamp(1.8rem, 4.5vw, 2.75rem); line-height: 1.15 }
.hero p { margin-top: .75rem; font-size: 1.1rem; color: var(--muted-foreground) }
.year-picker [aria-current] { border-color: var(--primary); background: var(--selected); font-weight: 600 }
.grade-picker { display: grid; grid-template-columns: repeat(auto-fit, minmax(4.1rem, 1fr)); gap: .4rem }
.grade-picker button { display: grid; justify-items: center; gap: 0; padding: .55rem 0; border: 1px solid var(--border); border-radius: var(--radius); background: var(--card) }
.grade-picker button:hover { background: var(--selected) }
.grade-picker b { font: 600 1.35rem var(--font-heading) }
.grade-picker small { font-size: .72rem; text-align: center; color: var(--muted-foreground) }
.grade-picker button[aria-pressed=true] { border-color: var(--primary); background: var(--primary); color: var(--primary-foreground) }
.grade-picker [aria-pressed=true] small { color: inherit }
.places { font-size: 1.15em }
.grade-strip { display: flex; flex-wrap: wrap; gap: 3px; margin: .25rem 0 }
.grade-strip > div { min-width: 2.1rem; padding: .15rem .3rem; border-radius: 5px; text-align: center; line-height: 1.25; background: var(--selected) }
.grade-strip dt { font-size: .72em; font-weight: 400; color: var(--muted-foreground) }
.grade-strip dd { margin: 0; font-weight: 600; color: var(--primary-text) }
.grade-strip .none { background: var(--muted) }
.grade-strip .none dd { font-weight: 400; color: var(--muted-foreground) }
.grade-strip > :has(.in-doubt) { background: var(--warning-soft) }
.in-doubt, .grade-strip .in-doubt { font-size: .8em; font-weight: 600; white-space: nowrap; color: var(--warning) }
.grade-strip .chosen { outline: 2px solid var(--primary); outline-offset: -2px }
/* A school's grades skip none, so placing its first one lines them all up. */
@media (width >= 64rem) {
  .grade-strip { display: grid; grid-template-columns: repeat(var(--grades), minmax(1.8rem, 2.5rem)); gap: 2px }
  .grade-strip > div { min-width: 0; padding-inline: 0 }
  .grade-strip > :first-child { grid-column-start: var(--start) }
  .grade-strip .in-doubt { font-size: .72em; white-space: normal }
}

/* Places by grade */
.grade-chart { display: flex; gap: clamp(2px, 1vw, 1rem); padding: 0; list-style: none; text-align: center; font-size: clamp(.65rem, 2vw, 1em) }
.grade-chart li { display: grid; flex: 1; min-width: 0; max-width: 6rem; margin: 0 }
.grade-chart .column { display: flex; flex-direction: column; justify-content: end; height: 9rem; margin: 1.5rem 0 .3rem; border-bottom: 1px solid var(--border) }
.grade-chart i { flex: none; background: var(--fill) }
.summaries { margin-top: 2rem }
