.block { --lit: #7fc0ee; grid-template-columns: auto 1fr auto; gap: 10px }

.buttons { display: grid; grid-template-columns: 1fr 1fr; gap: 4px }
.buttons :global(button) { padding: 0 14px }

.cut { font-size: 1.05rem }

.groove {
  display: grid;
  align-content: center;
  gap: 3px;
  min-height: 72px;
  padding: 4px 10px;
  border-radius: 7px;
  background: linear-gradient(#b4b8b5, #dcdedb 30%, #c3c6c4);
  box-shadow: inset 0 2px 5px #0008;
  color: #22261f;
  text-align: center;
}

p { margin: 0; font-size: 0.8rem; line-height: 1.25 }
.vacant p { font: italic 1.05rem Georgia, "Times New Roman", serif }

#offcut { width: 100%; height: 42px; fill: var(--tape) }

@media (prefers-reduced-motion: no-preference) {
  #offcut { animation: turn-over 160ms ease-out }
}

@keyframes turn-over {
  from { scale: 0 1 }
}

@media (max-width: 960px) {
  .at-blades { grid-template-columns: 1fr }
}

@media (max-width: 700px) {
  .block { grid-template-columns: 1fr 2.3fr; gap: 6px }
  .buttons :global(button) { padding: 0 2px }
  .buttons :global(button:not(.cut)) { font-size: 0.78rem }
  .groove { grid-area: 1 / 1 / 2 / 3; min-height: 86px }
}
