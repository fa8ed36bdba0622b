.name { font-weight: 700; font-style: normal; }

/* The cards say that dark labels are burdens, so a label keeps its own colours. */
.streak {
  forced-color-adjust: none;
  display: inline-flex;
  align-items: center;
  gap: .3em;
  padding: .05em .6em;
  border-radius: 1em;
  background: #f3dfa6;
  color: #5c4310;
  font: .75rem/1.5 var(--font-sans);
  white-space: nowrap;
}

.streak.burden { background: #4b4750; color: #f6f0e4; }

.cameo { flex: none; width: 4.5rem; height: 4.5rem; border-radius: 50%; background: #e6dabd; }
