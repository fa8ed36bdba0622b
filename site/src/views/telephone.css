.exchanges { width: min(36rem, 100vw - 2rem); max-width: none; color: var(--ink); font: 1.04rem/1.4 var(--font-serif); }
header { display: flex; align-items: center; justify-content: space-between; gap: 1rem; margin-bottom: .5rem; }
header button { font-family: var(--font-sans); }
h2 { font-size: 1.6rem; }
ul { margin: .75rem 0 0; padding: 0; list-style: none; }
li { margin: 0; border-top: 1px solid var(--rule); }

.choice {
  display: flex;
  flex-wrap: wrap;
  align-items: center;
  justify-content: space-between;
  gap: .1rem 1rem;
  width: 100%;
  min-height: 2.75rem;
  padding: .35rem .4rem;
  text-align: left;
}

.choice:hover { background: #24408e1a; }
.what { color: var(--ballpoint); }
.particulars { display: flex; align-items: center; gap: .6rem; color: var(--faint-ink); font: .82rem var(--font-sans); }

/* On a desk, the years, kinds and holders each have a column, which fits the longest of them. */
@media (width > 37.5rem) {
  .exchanges { width: min(40rem, 100vw - 2rem); }
  .choice { flex-wrap: nowrap; }
  .particulars { display: grid; flex: none; grid-template-columns: 2.6em 7.2em 10.5em; justify-items: start; }
}
