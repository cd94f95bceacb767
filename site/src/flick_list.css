.flick-list {
  max-height: 19.5rem;
  margin: 0;
  padding: 0;
  border: 1px solid var(--line);
  border-radius: 0.4rem;
  font-size: 0.8rem;
}

.flick-list :global(table) { width: 100%; min-width: 0; font-size: inherit }
.flick-list :global(:is(th, td)) { height: 1.75rem; padding: 0 0.5rem 0 0; border-color: var(--line) }
.flick-list :global(th) { font-size: 0.75rem; background: var(--raised); color: var(--quiet) }
.flick-list :global(td) { background: none }
.flick-list :global(th[aria-label="Cells"]) { width: 20% }
.flick-list :global(th[aria-label="Turned"]) { width: 19% }
.flick-list :global(td[data-label="Cells"]) { white-space: normal; line-height: 1.05 }
.flick-list :global(tr:has([aria-current="true"]) td) { background: var(--ink) }
.flick-list :global(tr:has(:enabled:not([aria-current="true"])):hover td) { background: var(--raised) }
button { display: inline-flex; gap: 0.35rem; align-items: center; vertical-align: middle; font-weight: 600 }
button :global(svg) { width: 0.7rem; height: 0.7rem; color: var(--quiet) }
.blocked { color: var(--red) }
.caught { color: var(--brass) }

@media (pointer: coarse) {
  .flick-list :global(td) { height: 2.4rem }
}
