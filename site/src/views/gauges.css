/* They sit below the heads' path, and over any glow. */
dl {
  position: relative;
  display: flex;
  justify-content: center;
  gap: 28px;
  margin: 0;
  padding-bottom: 11px;
}

dl > div { display: flex; align-items: center; gap: 8px }

dt {
  color: var(--print);
  font-size: 0.68rem;
  font-weight: 700;
  letter-spacing: 0.1em;
  text-transform: uppercase;
}

dd {
  display: flex;
  align-items: center;
  justify-content: center;
  gap: 3px;
  min-width: 4.4em;
  height: 26px;
  margin: 0;
  padding: 0 6px;
  border-radius: 5px;
  background: #211d19;
  box-shadow: 0 1px 0 #fffc;
  color: var(--gold);
  font: 700 0.95rem ui-monospace, Menlo, Consolas, monospace;
  white-space: nowrap;
}

.bar { width: 7px; height: 14px; background: var(--green); opacity: 0.16 }
.bar:nth-last-child(-n + 6) { background: var(--gold) }
.bar:nth-last-child(-n + 2) { background: var(--red) }
.bar.lit { opacity: 1 }

#limiter { width: 7.2em; color: #a39c89; font-size: 0.75rem }
#limiter.reined { background: var(--red); color: #17130a }

@media (max-width: 860px) {
  dl { gap: 6px; padding-bottom: 8px }
  dl > div { flex-direction: column-reverse; gap: 2px }
  dd { gap: 1px; font-size: 0.8rem }
  .bar { width: 3px }
}
