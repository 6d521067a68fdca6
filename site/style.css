@import "stet/look";

/* The app is indigo, so that vermilion, the color of a seal's ink, can stand for a real reason. */
@palette { color: #27477a; gray: warm }

:root {
  --font-heading: "Hiragino Mincho ProN", "Yu Mincho", "Noto Serif JP", Georgia, "Liberation Serif", serif;
  --vermilion: light-dark(#c23a1e, #f0795c);
}

h1 { font-size: 2rem; overflow-wrap: anywhere }
h2 { font-size: 1.1rem }
.brand { font-family: var(--font-heading); font-size: 1.15rem }
.brand svg { box-sizing: content-box; padding: .4rem; width: 1.15rem; height: 1.15rem; border-radius: 50%; color: var(--card); background: var(--vermilion) }
.account-link { display: flex; align-items: center; gap: .5rem; color: inherit; text-decoration: none }

.with-aside { display: grid; grid-template-columns: minmax(0, 1fr); gap: 2rem; align-items: start; margin-block-start: 1.75rem }
@media (width > 56rem) { .with-aside { grid-template-columns: minmax(0, 1fr) 23rem } }

.pair { display: grid; grid-template-columns: repeat(auto-fit, minmax(12rem, 1fr)); gap: 1rem }
.second-line { display: block; font-weight: normal }

/* Each kind of answer has its ink, wherever it's drawn. */
.own_reason { --ink: var(--vermilion); --fill: var(--vermilion) }
.referral { --ink: var(--primary-text); --fill: var(--selected) }
.no_need { --ink: var(--success); --fill: var(--success-soft) }
.unanswered { --ink: var(--warning-mark); --fill: var(--card); --line: dashed }

.marks { display: inline-flex; align-items: center; gap: 3px }
.marks > :first-child { margin-inline-end: .4rem }
.mark { display: inline-block; flex: none; width: .875rem; height: .875rem; border: 1.5px var(--line, solid) var(--ink); border-radius: 50%; background: var(--fill); print-color-adjust: exact }

.sections { display: grid; grid-template-columns: minmax(0, 1fr); gap: 2rem }
.sections > section { --gap: .6rem }
.facts { display: flex; flex-wrap: wrap; gap: .2rem 1.4rem }
.typed { white-space: pre-wrap; overflow-wrap: anywhere }
.more { justify-self: start; align-self: start }
.ground { color: var(--vermilion) }

.list p { margin: 0 }
.list a:not(.button) { color: inherit; font-weight: 600; text-decoration: none }
.list a:not(.button):hover { text-decoration: underline }
.positions > li { align-items: start }
.list .mark { align-self: start; margin-block-start: .2rem }

.answer-form { border-color: var(--primary-text) }
/* On a phone, the question comes before the drawing. */
@media (width <= 56rem) {
  .with-aside > .sections { display: contents }
  .answer-form { order: -1 }
}
.choices { display: grid; gap: .4rem }
.choices label { width: auto; padding: .6rem .75rem; border: 1px solid var(--border); border-radius: var(--radius); cursor: pointer }
.choices label:has(:checked) { border-color: var(--primary-text); background: var(--selected) }

/* A row's link covers the row, so its box is raised, and has a margin that a near miss lands on. */
.ticked { display: flex; align-items: start; gap: .6rem }
.ticked > label { position: relative; z-index: 1; flex: none; width: auto; margin: -.6rem; padding: .7rem .6rem .6rem }
.batch { max-height: 40vh; margin: 0; padding: 0; overflow-y: auto; overflow-wrap: anywhere; list-style: none }
.batch > li { margin: 0; padding-block: .4rem; border-block-start: 1px solid var(--border) }
.batch p { margin: 0 }
.refusal { padding: .75rem 1rem .4rem; border: 1px solid var(--vermilion); border-radius: var(--radius) }
.refusal > p { margin: 0 0 .5rem }

.picker { display: grid; grid-template-columns: minmax(0, 1fr) auto; gap: .5rem; align-items: start }
.picker input { width: 100% }
.short-form { max-width: 36rem }

.lobby { max-width: 28rem; padding-block-start: 10vh }
.lobby .brand { display: flex; align-items: center; justify-content: center; gap: .6rem; font-size: 1.6rem; color: inherit; text-decoration: none }
.signed-out { visibility: hidden }
.sign-in-again { width: 26rem; border: 0; background: none; box-shadow: none }
.sign-in-again[open] { display: grid; gap: 1rem }
.sign-in-again > .row { order: -1 }
.sign-in-again::backdrop { background: var(--background) }
fieldset[name=code] { display: contents }
