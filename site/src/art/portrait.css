.sitter { transition: opacity 1.2s; }
.newcomer { animation: develop 2.5s ease-in; filter: drop-shadow(0 0 5px #fff); }

/* A stranger comes up slowly, like a print in the tray. */
@keyframes develop {
  from { opacity: 0; }
}
