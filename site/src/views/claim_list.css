section { outline: none; }

.claim {
  display: grid;
  gap: 0.2rem;
  padding: 0.45rem 0.8rem 0.7rem;
  border: 1px solid var(--rule);
  border-radius: 10px;
}

.claim.marked { border-color: var(--compass); box-shadow: var(--lifted); }
.claim header { margin-right: -0.4rem; }
h3 { margin: 0; font: italic 500 1.25rem / 1.2 var(--font-heading); letter-spacing: 0; }
small { color: var(--muted-foreground); line-height: 1.35; }

.measured { display: flex; flex-wrap: wrap; gap: 0.1rem 0.6rem; color: var(--muted-foreground); }
.measured span { color: var(--ink); font-variant-numeric: tabular-nums; box-shadow: 0 2px var(--first); }
.measured .second { box-shadow: 0 2px var(--second); }

.verdict { font-weight: 600; }
.survived .verdict { color: var(--green); }
.failed .verdict { color: var(--red); }

/* The marks differ in shape as well as in color. */
.trials { display: grid; grid: repeat(4, auto) / auto-flow 1fr; gap: 1.5px; margin: 0.5rem 0 0.3rem; }
.trials i { aspect-ratio: 1; }
.held { border-radius: 50%; background: var(--green); opacity: 0.75; }
.broken { background: var(--red); opacity: 0.85; }
.unclear { border-radius: 50%; background: var(--compass); scale: 0.5; }

footer { display: flex; flex-wrap: wrap; gap: 0.4rem; margin-top: 0.4rem; }
.show { border-color: currentColor; color: var(--red); }

.shaking .verdict { color: var(--muted-foreground); }
.shaking small { visibility: hidden; }
.shaking .trials { animation: fill-in 1s linear; }
@keyframes fill-in { from { clip-path: inset(0 100% 0 0); } to { clip-path: inset(0); } }
