/* Monday morning's diary has the button that reads Felix's year, which has to stay under the
   pointer for a second click. A press rewords the diary, and may take parts back, which changes the
   height of the answer bar and the length of the page. All that holds the button still is here. */

/* The two readings lie in one cell, so the diary is always as tall as the longer. */
.readings { display: grid; }
.readings > div { display: grid; grid-area: 1 / 1; align-content: start; gap: .5rem; }
.readings > .unread { visibility: hidden; }

/* A bar that grows goes behind the button, and not between it and the mouse. A finger is left out,
   since its hover would linger. */
@media not (pointer: coarse) {
  .year-button:hover { position: relative; z-index: calc(var(--bar-layer) + 1); }
}

/* The photograph makes room for the button, which is clear of the bar when it has the focus. */
.monday-morning > .mantel { --diary-room: 28rem; scroll-padding-bottom: var(--year-clear-of-bar); }

/* The album or the cards always fill a window, so a page that shortens keeps room to scroll. */
.monday-morning { --window-height: 100dvh; }
.monday-morning > #pages { min-height: var(--window-height); }

/* The foot of the page would push the sticky column up. So on a desk that column gives up its
   height, and leaves the length of the page to the album or the cards beside it. */
@media (width > 56.25rem) {
  .monday-morning > .mantel {
    margin-bottom: calc(-1 * var(--window-height));
    padding-bottom: var(--year-clear-of-bar);
  }
}
