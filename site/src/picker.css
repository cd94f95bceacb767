.picker :global([role="tablist"]) {
  display: grid;
  grid-template-columns: repeat(5, 1fr);
  gap: 0.35rem;
  overflow: visible;
  border: 0;
  box-shadow: none;
}

.picker :global([role="tab"]) {
  display: grid;
  justify-items: center;
  justify-content: center;
  gap: 0;
  height: auto;
  padding: 0.3rem 0;
  border: 1px solid var(--line);
  border-radius: 0.4rem;
  box-shadow: none;
  font-size: 0.75rem;
  color: var(--quiet);
}

.picker :global([role="tab"]:hover) { background: var(--raised) }

.picker :global([role="tab"][aria-selected="true"]) {
  border-color: var(--paper);
  background: var(--raised);
  color: var(--paper);
}

svg { width: 2.6rem; height: 2.1rem }
path { stroke: currentColor; stroke-width: 7; stroke-linecap: round }
circle { fill: var(--brass) }
