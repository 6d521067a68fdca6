h2 { display: flex; align-items: center; gap: .5rem }
h2 :global(svg) { color: var(--ink) }

.ready-forms { --ink: var(--success) }
.circles { --ink: var(--primary-text) }
.objections { --ink: var(--vermilion) }
.silent-desks { --ink: var(--warning) }
.round { color: var(--ink) }
