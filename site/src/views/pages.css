.thumb-index {
  position: sticky;
  top: 0;
  z-index: var(--tabs-layer);
  display: flex;
  flex-wrap: wrap;
  align-items: center;
  justify-content: space-between;
  gap: 0 1rem;
  min-height: 3.6rem;
  margin-inline: -.7rem;
  padding: .25rem .7rem;
  background: var(--cloth);
}

.thumb-index :global([role=tablist]) { margin: 0; border: 0; box-shadow: none; }
.thumb-index :global([role=tab]) { color: var(--faint-chalk); font: 1.1rem var(--font-serif); }
.thumb-index :global([role=tab][aria-selected=true]) { border-color: var(--gold); color: var(--chalk); }
section :global([role=tabpanel]) { margin: 0; padding: 0; }
