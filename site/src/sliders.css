form {
  display: grid;
  grid-template-columns: 1fr 4.25rem;
  gap: 0.2rem 0.75rem;
}

label {
  display: grid;
  grid-column: 1;
  grid-template-columns: 3.6rem 1fr 2.6rem;
  gap: 0.4rem;
  align-items: center;
  font-size: 0.82rem;
  font-weight: 400;
  color: var(--quiet);
}

label > * { grid-column: auto }
input { width: 100%; min-width: 0 }
.amount { text-align: end; font-variant-numeric: tabular-nums; color: var(--paper) }
button { grid-area: 1 / 2 / span 3; width: 100%; height: 100% }
