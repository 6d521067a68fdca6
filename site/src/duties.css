.duty a { color: inherit; font-weight: 600; text-decoration: none }
.duty a:hover { text-decoration: underline }
.desk-answer { display: flex; gap: .5rem; max-width: 24rem }
.desk-answer .mark { margin-block-start: .2rem }
.desk-answer :global(p) { margin: 0 }
