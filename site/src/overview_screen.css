.retired { --ink: var(--primary-text) }
.ready { --ink: var(--success-mark) }
.waiting { --ink: var(--warning-mark) }
.objected { --ink: var(--vermilion) }

.own-desk { padding-block: .75rem; border-color: var(--primary-text) }

.bar { display: flex; gap: 3px; height: .75rem; margin-block-start: 1.5rem }
.bar span { border-radius: 3px; background: var(--ink); print-color-adjust: exact }

.shares { display: grid; grid-template-columns: repeat(auto-fit, minmax(9rem, 1fr)); gap: 1rem }
.shares a { display: grid; padding: 0 .75rem; border-inline-start: 3px solid var(--ink); border-radius: 0; color: inherit; text-decoration: none }
.shares a:hover span { text-decoration: underline }
.shares strong { font-size: 1.9rem; line-height: 1.15 }

.findings { display: grid; grid-template-columns: repeat(auto-fit, minmax(min(24rem, 100%), 1fr)); gap: 1.25rem; align-items: start; margin-block-start: 2rem }
.findings .sections { gap: 1.25rem }

.first-steps { display: grid; grid-template-columns: repeat(auto-fit, minmax(14rem, 1fr)); gap: 1rem; padding: 0; font-size: 1.1rem; font-weight: 600; list-style: decimal inside }
.first-steps li { margin: 0 }
.first-steps p { margin: .5rem 0 0; font-size: .875rem; font-weight: normal; color: var(--muted-foreground) }
