.reunion { max-width: 68rem; margin: 1rem auto 2.5rem; outline: none; animation: dawn 1.5s; }
.reunion .print { position: relative; padding: 1.2%; rotate: -.4deg; }
.chapter { margin: -.75rem 1.5% 0; padding: 2.75rem clamp(1rem, 4vw, 3rem) 2.5rem; }
.chapter header { margin-bottom: 2rem; text-align: center; }
h2 { margin: .2rem 0 .5rem; font-size: clamp(1.8rem, 4vw, 2.7rem); font-style: italic; line-height: 1.1; }
h3 { font-size: 1.3rem; }

.guests { display: grid; grid-template-columns: repeat(auto-fit, minmax(min(24rem, 100%), 1fr)); gap: 1.75rem 2.5rem; }
.guest { display: flex; align-items: start; gap: 1rem; }
.because { margin: .15rem 0 .35rem; color: var(--faint-ink); font: .8rem var(--font-sans); }

.farewell { display: grid; gap: 1rem; max-width: 40rem; margin: 2.25rem auto 0; padding-top: 2rem; border-top: 1px solid var(--rule); }
.absence, .echoes { color: var(--faint-ink); font-style: italic; }
.last-words { font-size: 1.25rem; }

@keyframes dawn {
  from { opacity: 0; }
}
