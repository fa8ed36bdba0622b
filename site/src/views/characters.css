.character { padding: 1.25rem 1.75rem .75rem; outline: none; }
.character header { display: flex; align-items: start; gap: 1.1rem; margin-bottom: .8rem; }
h3 { margin-bottom: .2rem; font-size: 1.45rem; }

.group { display: flex; align-items: baseline; gap: 0 1rem; padding: .35rem 0; border-top: 1px solid var(--rule); }
.strength { flex: 0 0 8rem; font: .85rem var(--font-sans); }
ul { flex: 1; margin: 0; padding: 0; list-style: none; }
li { display: flex; align-items: center; justify-content: space-between; gap: .75rem; min-height: 2rem; margin: 0; }
small { color: var(--faint-ink); font-family: var(--font-sans); }

.aside { color: var(--faint-chalk); font: italic 1.02rem/1.4 var(--font-serif); }
.gone { padding: 1.5rem; border: 1px dashed; text-align: center; }

@media (max-width: 37.5rem) {
  .character { padding: 1rem; }
  .group { flex-direction: column; align-items: stretch; }
  .strength { flex: none; }
}
