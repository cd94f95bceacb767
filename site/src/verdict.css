.stars { color: var(--brass); letter-spacing: 0.05em }
.unearned { color: color-mix(in srgb, var(--quiet) 35%, transparent) }

.stamp {
  position: absolute;
  inset: 4% 4% auto auto;
  display: grid;
  justify-items: center;
  padding: 0.45em 0.9em 0.3em;
  border: 0.28em double currentColor;
  border-radius: 0.5em;
  font: 700 2.4cqw / 1.15 var(--font-heading);
  letter-spacing: 0.18em;
  text-transform: uppercase;
  color: #c2381c;
  opacity: 0.9;
  rotate: 7deg;
  pointer-events: none;
}

.stamp b { font-size: 2em; letter-spacing: 0 }
.stamp .stars { font-size: 1.3em; color: inherit }
.stamp .unearned { color: inherit; opacity: 0.2 }

@media (prefers-reduced-motion: no-preference) {
  .stamp { animation: press 0.25s cubic-bezier(0.6, 0, 1, 1) }
}

@keyframes press {
  from { scale: 2.2; opacity: 0 }
}

#borrowed { margin: 0; font-size: 0.82rem; color: var(--brass) }
