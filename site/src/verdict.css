.verdict { display: flex; flex-wrap: wrap; align-items: center; gap: .75rem 1rem; padding: 1rem 1.25rem; border-radius: var(--radius); outline: none }
.verdict > div { flex: 1 1 14rem }
.verdict > :global(svg) { width: 1.75rem; height: 1.75rem }
.verdict h2 { margin: 0; color: inherit }
.verdict p { margin: .15rem 0 0; color: var(--foreground) }

.ready { color: var(--success); background: var(--success-soft) }
.waiting { color: var(--warning); background: var(--warning-soft) }
.objected { color: var(--vermilion); background: var(--destructive-soft) }
.retired { color: var(--primary-text); background: var(--selected) }
