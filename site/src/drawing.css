.figures { display: flex; flex-wrap: wrap; gap: .75rem }

figure { display: grid; grid-template: auto 1fr / minmax(0, 1fr); align-items: center; gap: .75rem; flex: 1 1 auto; min-width: 10rem; max-width: 100%; margin: 0; padding: 1rem }

/* A figure is as wide as its drawing, and its caption wraps to fit that. */
figcaption { display: grid; contain: inline-size; margin: 0; font-size: .875rem; color: var(--muted-foreground) }
strong { font-size: 1rem }

.ends-in-reason strong { color: var(--vermilion) }
.ends-in-circle strong { color: var(--primary-text) }
.ends-in-silence strong { color: var(--warning) }
.ends-in-no_need strong { color: var(--success) }

.lone { flex: 0 1 auto; align-self: start; min-width: 14rem }

.legend, .lone ul { display: flex; flex-wrap: wrap; gap: .25rem 1.25rem; padding: 0; font-size: .8125rem }
.legend { color: var(--muted-foreground) }
.lone ul { margin: 0; font-weight: 600; overflow-wrap: anywhere }
.legend li, .lone li { display: flex; align-items: center; gap: .4rem; margin: 0 }
