.keyboard { grid-template-rows: auto 1fr }

.voices { display: flex; gap: 4px }
.voices button { flex: 1 1 auto; padding: 0 4px }

#keys {
  position: relative;
  min-height: 120px;
  cursor: pointer;
  touch-action: none;
  user-select: none;
}

/* The strip at a key's foot is the color of the marks that it makes. */
.key {
  position: absolute;
  display: grid;
  place-items: end center;
  padding-bottom: 12px;
  border: 1px solid #121512;
  border-radius: 2px 2px 7px 7px;
  background: linear-gradient(#d8cdb0, var(--cream) 18%);
  box-shadow: inset 0 -6px 0 hsl(var(--hue) 70% 62%);
  color: var(--print);
  font-size: 0.8rem;
  font-weight: 700;
}

.key.black {
  z-index: 1;
  background: linear-gradient(#141311, #33302b);
  box-shadow: inset 0 -4px 0 hsl(var(--hue) 70% 62%), 0 3px 4px #0007;
  color: #cfc5a9;
}

.key.down { padding-bottom: 8px; background: hsl(var(--hue) 88% 74%); color: #121512 }
