@import "stet/look";
@import "./bars.css";
@import "./monday.css";

@palette { color: #8f3a26; gray: warm }

:root {
  --font-serif: "Iowan Old Style", "Palatino Linotype", Palatino, Georgia, "Liberation Serif", serif;
  --font-heading: var(--font-serif);
  --radius: 4px;

  --cloth: #27302c;
  --chalk: #f1e8d4;
  --faint-chalk: #b9bba9;
  --gold: #e6c37a;
  --paper: #f8f1e1;
  --ink: #30261f;
  --faint-ink: #6f6252;
  --rule: #e2d6bd;
  --ballpoint: #24408e;

  background: var(--cloth);
}

dialog { background: var(--paper); }

body { background: none; }
h1, h2, h3, p, figure { margin: 0; }
h1, h2, h3 { font-weight: 400; letter-spacing: 0; }

.room {
  max-width: 88rem;
  margin: 0 auto;
  padding: 0 clamp(.75rem, 2.5vw, 2.5rem) var(--foot-clear-of-bar);
  background: none;
  color: var(--chalk);
}

.desk {
  display: grid;
  grid-template-columns: minmax(0, 5fr) minmax(0, 6.5fr);
  align-items: start;
  gap: 0 clamp(1rem, 2.5vw, 2.5rem);
}

/* The photograph stays in view. In a short window it shrinks, and as a last resort this scrolls. */
.mantel {
  position: sticky;
  top: 0;
  display: grid;
  gap: 1rem;
  max-height: 100dvh;
  margin-inline: -.7rem;
  padding: .75rem .7rem var(--diary-clear-of-bar);
  overflow-y: auto;
  scrollbar-width: thin;
}

.mantel > .print { justify-self: center; width: min(100%, max(20rem, (100dvh - var(--diary-room, 23rem)) * 1.45)); }
.mantel:has(.telephone, .call) { --diary-room: 33rem; }

.sheaf { display: grid; grid-template-columns: minmax(0, 1fr); gap: 1.25rem; }

.paper {
  border-radius: 3px;
  background: var(--paper);
  box-shadow: 0 2px 14px #0006;
  color: var(--ink);
  font: 1.06rem/1.45 var(--font-serif);
}

.print { padding: 2.2%; background: #fffaf0; box-shadow: 0 2px 10px #0006; rotate: -.8deg; }
.print svg { display: block; width: 100%; height: auto; }

.eyebrow {
  color: var(--primary-text);
  font: 600 .75rem var(--font-sans);
  letter-spacing: .12em;
  text-transform: uppercase;
}

/* Beside a part is a button, by morning or by night, or the reason that there isn't one. */
.gift, .ask, .excuse { flex: none; width: 8.2rem; font-family: var(--font-sans); }
.gift, .ask { border: 1px solid var(--ballpoint); background: none; color: var(--ballpoint); }
.gift:hover, .ask:hover { background: #24408e1a; }
.gift.given { background: var(--ballpoint); color: #fff; }
.excuse { color: var(--faint-ink); font-size: .76rem; line-height: 1.25; text-align: center; }

/* Every sheet measures the window in rem, so a larger font is laid out as a smaller window is. */
@media (max-width: 37.5rem) {
  .gift, .ask, .excuse { width: auto; }
  .excuse { text-align: left; }
}

@media (max-width: 56.25rem) {
  .desk { grid-template-columns: minmax(0, 1fr); gap: 1rem; }
  .mantel { position: static; max-height: none; padding-bottom: 0; overflow: visible; }
  .mantel > .print { width: min(100%, 36rem); }
}

@media (prefers-reduced-motion: reduce) {
  * { animation: none !important; transition: none !important; }
}
