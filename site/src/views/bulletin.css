.news { margin: 0; padding: 0; list-style: none; font: .88rem/1.5 var(--font-sans); }
.news li { margin: 0; }
.grave { color: #a01818; font-weight: 700; }
