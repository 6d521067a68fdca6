svg { display: block; max-width: 100%; height: auto; margin-inline: auto; overflow: visible }
.above-buttons { padding-block-end: 3rem }

.seal circle { fill: var(--fill); stroke: var(--ink); stroke-width: 2 }
.seal .rim { stroke: var(--card); stroke-width: 1.5 }
.seal.unanswered circle { stroke-dasharray: 6 5 }
.seal.faded { --ink: var(--border); --fill: var(--card); color: var(--muted-foreground) }
.seal.own_reason { color: var(--card) }

.face { display: grid; place-items: center; height: 100%; padding: 7px; box-sizing: border-box; font-size: 13px; font-weight: 600; line-height: 1.15; text-align: center }
.face span { display: -webkit-box; -webkit-box-orient: vertical; -webkit-line-clamp: 3; overflow: hidden; overflow-wrap: anywhere }

.shaft { fill: none; stroke: var(--primary-text) }
.head, .arrow circle { fill: var(--primary-text) }
.arrow text { fill: var(--card); font-size: 12px; font-weight: 600; text-anchor: middle; dominant-baseline: central }
