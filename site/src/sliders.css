form {
  display: grid;
  grid-template-columns: 1fr 4.25rem;
  gap: 0.2rem 0.75rem;
}

form > label {
  display: grid;
  grid-column: 1;
  grid-template-columns: 3.6rem 1fr 2.6rem;
  gap: 0.4rem;
  align-items: center;
  font-size: 0.82rem;
  font-weight: 400;
  color: var(--quiet);
}

label > * { grid-column: auto }
input[type="range"] { width: 100%; min-width: 0 }
.amount { text-align: end; font-variant-numeric: tabular-nums; color: var(--paper) }
.primary { grid-area: 1 / 2 / span 3; width: 100%; height: 100%; padding-inline: 0 }

.reworking { grid-column: 1 / -1; display: flex; flex-wrap: wrap; gap: 0.3rem 0.4rem; margin-top: 0.4rem }
.reworking label { flex: auto; display: flex; gap: 0.3rem; align-items: center; font-size: 0.8rem; font-weight: 400 }
.reworking button { padding-inline: 0.5rem; font-size: 0.8rem }
