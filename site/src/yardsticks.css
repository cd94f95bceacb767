ul { margin: 0; padding: 0; list-style: none }
li { position: relative; display: grid; grid-template: 1fr / 100%; margin: 0 }

.tile {
  display: grid;
  grid-template-columns: 100%;
  place-content: start center;
  gap: 0.1rem;
  height: auto;
  padding: 0.3rem 0.3rem 0.4rem;
  border: 1px solid var(--line);
  border-radius: 0.4rem;
  font-size: 0.75rem;
  font-variant-numeric: tabular-nums;
  line-height: 1.25;
  text-align: center;
  color: var(--quiet);
}

button.tile:hover { background: var(--raised) }
button.tile[aria-pressed="true"] { border-color: var(--paper); background: var(--raised) }
.vacant { align-content: center; border-style: dashed }
.work { height: 1.75rem; min-height: 0; margin-top: 0.2rem; padding: 0; font-size: 0.7rem }

svg {
  box-sizing: border-box;
  width: 100%;
  height: var(--shape-height);
  margin-bottom: 0.2rem;
  padding: 0.3rem;
  border-radius: 0.2rem;
  background: var(--paper);
}

.watch {
  position: absolute;
  inset: 0.1rem 0.1rem auto auto;
  display: grid;
  place-content: center;
  width: 1.6rem;
  height: 1.6rem;
  padding: 0;
  border: 1px solid var(--paper);
  border-radius: 50%;
  font-size: 0.7rem;
  background: var(--raised);
  color: var(--paper);
}

.watch:hover { background: var(--ink) }
.watch :global(svg) { width: 0.7rem; height: 0.7rem; fill: currentColor }

path { fill: var(--ink) }
b { font-size: 0.8rem; color: var(--paper) }

.bar { height: 4px; margin: 0.15rem 0.1rem; border-radius: 2px; background: var(--line) }
.bar span { display: block; height: 100%; border-radius: inherit; background: var(--wet-ink) }
.gap { margin-inline: -0.3rem; font-size: 0.7rem; white-space: nowrap }
.over .bar span { background: var(--red) }
.over .gap { color: var(--red) }
