.diary { display: grid; gap: .5rem; padding: 1.1rem 1.4rem; outline: none; }
h2 { margin-top: -.35rem; font-size: 1.5rem; line-height: 1.15; }

blockquote {
  margin: 0;
  padding: 0 0 0 .9rem;
  border-left: 2px solid var(--rule);
  color: var(--ballpoint);
  font-style: italic;
}

cite { color: var(--ink); font-style: normal; white-space: nowrap; }

/* A thumbprint over the year's last figure, which can still be read through it. */
.smudged::after {
  content: "";
  display: inline-block;
  width: 1em;
  height: 1em;
  margin: 0 0 -.15em -.7em;
  background: radial-gradient(closest-side, #30261f70, transparent);
}

footer { display: flex; flex-wrap: wrap; align-items: center; gap: .6rem; margin-top: .25rem; }
footer, small { font-family: var(--font-sans); }
small { color: var(--faint-ink); font-size: .8rem; }

.call, .telephone, .forecast { padding-top: .5rem; border-top: 1px solid var(--rule); }

/* The scroll margin brings the forecast and the buttons into view along with the call. */
.call { display: grid; justify-items: start; gap: .5rem; outline: none; scroll-margin-bottom: 8rem; }
.call button { font-family: var(--font-sans); }
.forecast { font: .88rem/1.5 var(--font-sans); }
