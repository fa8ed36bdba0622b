.answer {
  position: fixed;
  inset: auto 0 0;
  z-index: var(--bar-layer);
  display: flex;
  align-items: center;
  gap: .4rem 1.75rem;
  min-height: 4.6rem;
  padding: .5rem max(2.5vw, 50vw - 41.5rem);
  border-radius: 0;
  background: #fffaf0;
  box-shadow: 0 -3px 18px #0007;
  font-family: var(--font-sans);
}

.tally { flex: none; min-width: 9.5rem; font-size: .92rem; font-weight: 600; }
.tally.crowded { flex-basis: clamp(9.5rem, 17vw, 15rem); }
.slots { display: flex; gap: .1875rem; margin-bottom: .2rem; }
.slots i { width: .85rem; height: 1.05rem; border: 1px dashed var(--faint-ink); transition: background .3s; }
.slots .filled { border: 1px solid var(--ballpoint); background: var(--ballpoint); }
.outlook { flex: 1; }
.outlook :global(.news) { display: flex; flex-wrap: wrap; gap: 0 .9rem; font-size: .84rem; line-height: 1.35; }
.hint { color: var(--faint-ink); font-size: .9rem; }
.answer-buttons { display: flex; flex: none; gap: .5rem; }

@media (forced-colors: active) {
  .slots .filled { background: CanvasText; }
}

@media (max-width: 56.25rem) {
  .answer { flex-wrap: wrap; justify-content: space-between; gap: .35rem .5rem; padding: .5rem .75rem; }
  .outlook { flex-basis: 100%; order: -1; }
  .outlook :global(.news), .hint { font-size: .76rem; }
  .tally { min-width: 0; font-size: .76rem; }
  .tally.crowded { flex: 1 1 7rem; }
  .slots { gap: .125rem; }
  .slots i { width: .45rem; height: .7rem; }
  .answer-buttons button { padding-inline: .55rem; font-size: .82rem; }
}

@media (max-width: 37.5rem) {
  /* The long sentence needs their line, or the bar would cover the foot of the page. */
  .crowded .slots { display: none; }
}
