.endings { padding: 1.1rem 1.4rem; }
h2 { font-size: 1.5rem; }
ul { margin: .5rem 0 .9rem; padding-left: 1.2rem; }
li { margin: 0; color: var(--faint-ink); list-style: circle; }
.found { color: var(--ink); font-style: italic; font-weight: 700; list-style: disc; }
button { font-family: var(--font-sans); }
