section {
  padding: 0.7rem 0.9rem 0.8rem;
  border-radius: 0.4rem;
  background: var(--raised);
  box-shadow: inset 0 0 0 1px var(--brass);
}

h2 { display: flex; gap: 0.5rem; margin: 0 0 0.2rem; font: 600 1.25rem / 1.3 var(--font-heading); color: var(--paper) }
p { margin: 0; font-size: 0.85rem; color: var(--quiet) }

.buttons { display: flex; gap: 0.4rem; margin-top: 0.6rem }
.buttons button { flex: 1 }

.stars { color: var(--brass); letter-spacing: 0.05em }
.unearned { color: color-mix(in srgb, var(--quiet) 35%, transparent) }

.stamp {
  position: absolute;
  inset: 4% 4% auto auto;
  display: grid;
  justify-items: center;
  padding: 0.45em 0.9em 0.3em;
  border: 0.28em double currentColor;
  border-radius: 0.5em;
  font: 700 2.4cqw / 1.15 var(--font-heading);
  letter-spacing: 0.18em;
  text-transform: uppercase;
  color: #c2381c;
  opacity: 0.9;
  rotate: 7deg;
  pointer-events: none;
}

.stamp b { font-size: 2em; letter-spacing: 0 }
.stamp .stars { font-size: 1.3em; color: inherit }
.stamp .unearned { color: inherit; opacity: 0.2 }

@media (prefers-reduced-motion: no-preference) {
  .stamp { animation: press 0.25s cubic-bezier(0.6, 0, 1, 1) }
}

@keyframes press {
  from { scale: 2.2; opacity: 0 }
}
