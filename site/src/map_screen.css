select { width: auto; max-width: 100% }
.referral-pair, .instance { display: flex; justify-content: space-between; gap: 1rem }
.count, .instance span { flex: none }
.reliances .instance a { color: var(--primary-text); font-weight: normal }

.card { container-type: inline-size }
.facing { display: grid; grid-template-columns: minmax(0, 1fr) auto minmax(0, 1fr); align-items: start; margin-block-end: 1rem }
.facing ul { grid-area: 1 / 3; margin: 0; padding: 0; font-size: 13px; font-weight: 600; line-height: 1.1 }
.facing ul:first-child { grid-column: 1; text-align: end }
.facing li { display: grid; align-items: center; height: var(--row-height); margin: 0 }
.facing span { display: -webkit-box; -webkit-box-orient: vertical; -webkit-line-clamp: 3; overflow: hidden; overflow-wrap: anywhere }
.faded { font-weight: normal; color: var(--muted-foreground) }
.facing svg { grid-area: 1 / 2; max-width: none; overflow: visible }
.dot { fill: var(--selected); stroke: var(--primary-text); stroke-width: 2 }
@container (width < 38rem) { .roomy { display: none } }
@container (width >= 38rem) { .tight { display: none } }
