.help { --column-width: 13rem; width: min(46rem, 100% - 1.5rem); max-width: none; background: var(--panel); }

section { display: grid; align-content: start; gap: 0.75rem; }
h2 { margin: 0; font: 600 1.3rem / 1.2 var(--font-heading); outline: none; }
p { margin: 0; }
ul { margin: 0; padding: 0; list-style: none; }

li::before {
  content: "";
  display: inline-block;
  width: 0.7rem;
  height: 0.7rem;
  margin-right: 0.5rem;
  border: 2px solid var(--ink);
  border-radius: 50%;
}

.free::before { border-color: transparent; background: var(--blue); }
.rider::before { border-color: transparent; background: var(--gold); }
