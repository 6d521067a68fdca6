select { width: auto; max-width: 100% }
.instance { display: flex; justify-content: space-between; gap: 1rem }
.instance span { flex: none }
.reliances .instance a { color: var(--primary-text); font-weight: normal }
