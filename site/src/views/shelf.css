/* Takes have a color of their own, so that Take isn't mistaken for Record. */
.takes { --lit: #c9a6f5; grid-template-columns: minmax(0, 1fr) minmax(0, 3.3fr) }

.starter { display: grid; grid-template-rows: 44px minmax(4.9em, 1fr); gap: 6px; font-size: 0.8rem }
.starter :global(button) { border-color: var(--lit); border-radius: 22px; font-size: 1.05rem }
.starter :global(button[aria-keyshortcuts]::after) { inset: 6px 14px auto auto }

p { margin: 0; color: var(--dim); line-height: 1.2; text-align: center }
.notice { color: var(--gold) }

#take-length, .length { font-variant-numeric: tabular-nums }

/* Each place has its size whatever is in it, so nothing moves as takes come and go. */
ol {
  display: grid;
  grid-auto-columns: minmax(0, 1fr);
  grid-auto-flow: column;
  grid-auto-rows: minmax(136px, 1fr);
  gap: 6px;
  margin: 0;
  padding: 0;
  outline: none;
}

li { display: grid; gap: 4px; margin: 0; padding: 6px; border-radius: 7px; font-size: 0.8rem }
.vacant { place-content: center; border: 1px dashed #fff3; color: var(--dim); font-style: italic }

.discarded { place-content: start center; border: 1px dashed var(--lit) }
.discarded p { color: var(--cream) }

.kept { grid-template: auto minmax(0, 1fr) / 1fr 1fr; align-items: center; background: #171a17 }
h2 { margin: 0; font: italic 700 1rem/1.1 Georgia, "Times New Roman", serif; white-space: nowrap }
.kept :global(button) { padding: 0 2px; font-size: 0.8rem }
.title { display: flex; grid-column: 1 / 3; align-items: baseline; justify-content: space-between }
.state { text-align: center }

svg { grid-column: 1 / 3; align-self: stretch; width: 100%; height: 0; min-height: 100% }
path { stroke: var(--lit); stroke-width: 0.7 }
rect { fill: #fff4 }

@media (max-width: 760px), (min-width: 1180px) {
  .takes { grid-template: auto 1fr / minmax(0, 1fr) }
  ol { grid-auto-flow: row }
}

@media (max-width: 760px) {
  .starter { grid-template-rows: 44px 2.4em }
}
