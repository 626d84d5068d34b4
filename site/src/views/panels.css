.panel { align-content: space-between }

.switches { display: flex; gap: 12px }

fieldset {
  display: flex;
  flex: 1;
  flex-flow: row nowrap;
  gap: 3px;
  min-width: 0;
  margin: 0;
  padding: 0;
  border: 0;
}

fieldset :global(button) { flex: 1; min-width: 0; padding: 0 }

legend {
  margin: 0 0 4px;
  padding: 0;
  color: var(--dim);
  font-size: 0.7rem;
  font-weight: 700;
  letter-spacing: 0.1em;
  text-transform: uppercase;
}

.fader {
  grid-template-columns: 4.2rem 1fr 2.3rem;
  align-items: center;
  gap: 4px;
  font-size: 0.82rem;
}

.fader > * { grid-column: auto }
.fader input { width: 100%; min-width: 0; min-height: 24px; margin: 0; accent-color: var(--gold) }
.fader span { color: var(--dim); font-variant-numeric: tabular-nums; text-align: end }
