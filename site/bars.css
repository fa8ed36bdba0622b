/* The tabs are pinned to the top of the window, and the answer bar to its foot. This is the room
   that other things leave for them. */
:root {
  --tabs-layer: 2;
  --bar-layer: 3;

  --focus-clear-of-tabs: 7rem;
  --story-clear-of-tabs: 5.5rem; /* This is enough even where the row of years wraps. */

  --focus-clear-of-bar: 7rem;
  --foot-clear-of-bar: 7rem;

  /* These two are inside the photograph's column, which on a desk scrolls by itself. */
  --diary-clear-of-bar: 5.5rem;
  --year-clear-of-bar: 7rem;

  scroll-padding-bottom: var(--focus-clear-of-bar);
}

.room button { scroll-margin-top: var(--focus-clear-of-tabs); }

/* In a narrow window, the bar's news has a row of its own. */
@media (max-width: 56.25rem) {
  :root { --foot-clear-of-bar: 11rem; }
}

/* On a phone, it has a line for each person. */
@media (max-width: 37.5rem) {
  :root { --focus-clear-of-bar: 12rem; }
}

/* Pinned bars would fill a window this small, so they keep their layers but scroll with the page. */
@media (width < 20rem) and (max-height: 32rem), (max-width: 37.5rem) and (max-height: 22rem), (max-height: 16rem) {
  :root { --focus-clear-of-tabs: 0; --focus-clear-of-bar: 0; --foot-clear-of-bar: 0; }
  .room :is(.thumb-index, .answer) { position: relative; }
}
