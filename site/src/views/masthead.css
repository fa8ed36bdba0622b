.masthead {
  display: flex;
  flex-wrap: wrap;
  align-items: center;
  gap: .25rem 1.5rem;
  padding: .6rem 0 .3rem;
  background: none;
  color: var(--chalk);
}

h1 { margin-right: auto; font-size: 1.7rem; font-style: italic; }
ol { display: flex; flex: 0 1 26rem; margin: 0; padding: 0; list-style: none; }
li { flex: 1; margin: 0; color: var(--faint-chalk); font: .95rem/1.2 var(--font-serif); text-align: center; }
li[aria-current=true] { color: var(--gold); font-weight: 700; }
small { display: block; color: inherit; font: .66rem var(--font-sans); letter-spacing: .1em; text-transform: uppercase; }
.tools { display: flex; }

@media (max-width: 56.25rem) {
  .masthead { column-gap: 0; }
  h1 { font-size: 1.2rem; }
  .tools button { padding-inline: .3rem; font-size: .75rem; }
  ol { flex-basis: 100%; order: 1; }
}
