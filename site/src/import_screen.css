form { max-width: none }
textarea { height: 12rem; field-sizing: fixed; white-space: pre; overflow: auto }
.new-note { color: var(--foreground) }
