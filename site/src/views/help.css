.how { width: min(38rem, 100vw - 2rem); max-width: none; }
.help { display: grid; gap: .7rem; font: 1.04rem/1.4 var(--font-serif); }
h2 { font-size: 1.6rem; outline: none; }
ul { margin: 0; padding: 0; columns: 12rem 2; list-style: none; }
li { margin: 0; padding-bottom: .25rem; break-inside: avoid; }

@media (forced-colors: active) {
  .colour { display: none; }
}
