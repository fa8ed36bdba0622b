.story { padding: 1.5rem 1.75rem; scroll-margin-top: var(--story-clear-of-tabs); }
.story > header { display: flex; align-items: center; gap: 1.75rem; margin-bottom: 1.25rem; }
.story .print { flex: 0 0 46%; padding: 7px; box-shadow: 0 1px 5px #0005; rotate: -1.5deg; }
.story:nth-of-type(even) .print { order: 1; rotate: 1.5deg; }
.story h3 { margin: .1rem 0 .5rem; font-size: 1.7rem; line-height: 1.15; }

.passage {
  display: flex;
  align-items: center;
  justify-content: space-between;
  gap: .5rem 1.25rem;
  padding: .7rem 0;
  border-top: 1px solid var(--rule);
}

/* A retelling may be longer, so the button keeps to the top, where a second click still finds it. */
@media (width > 37.5rem) {
  .passage > :global(.gift) { align-self: start; margin-top: .7rem; }
}

.billing { display: flex; flex-wrap: wrap; align-items: center; gap: .1rem .6rem; margin-bottom: .2rem; }
.role { font: 600 .82rem var(--font-sans); color: var(--faint-ink); }
.ages { font: .78rem var(--font-sans); color: var(--faint-ink); }
.closing { padding-top: .8rem; border-top: 1px solid var(--rule); }

/* A mark is gold if today's stranger could take its part, and blue if a stranger has it. */
.contents { display: flex; flex: 0 1 27rem; }
.contents button { flex: 1; padding: .3rem 0; color: var(--chalk); font-size: .78rem; text-align: center; }
.contents button:hover { background: #fff2; }
.contents span { display: flex; justify-content: center; gap: .125rem; }
.contents i { width: .375rem; height: .375rem; border-radius: 50%; background: #fff3; }
.contents .open { background: var(--gold); }
.contents .taken { border-radius: 0; background: #8fb0ff; }

/* With forced colours, its shape tells: a dot if it's open, a square if it's taken, or else a dash. */
@media (forced-colors: active) {
  .contents .open { background: ButtonText; }
  .contents .taken { border: .0625rem solid; background: none; }
  .contents i:not(.open, .taken) { border-radius: 0; background: ButtonText; clip-path: inset(33% 0); }
}

/* A rewritten passage is in fresh ballpoint, and appears as if it were being written. */
.retold .telling { color: var(--ballpoint); font-style: italic; animation: write .9s ease-out; }
.retold del { color: var(--faint-ink); font-style: normal; }

@keyframes write {
  from { clip-path: inset(0 100% 0 0); }
  to { clip-path: inset(0); }
}

@media (max-width: 37.5rem) {
  .story { padding: 1.1rem; }
  .story:nth-of-type(even) .print { order: 0; }
  .story > header, .passage { flex-direction: column; align-items: stretch; }
}
