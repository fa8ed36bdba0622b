.player { transition: opacity 1.2s; animation: develop 1s ease-out; }

@keyframes develop {
  from { opacity: 0; }
}
