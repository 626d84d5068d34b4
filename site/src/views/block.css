.block { --lit: #7fc0ee; grid-template-columns: auto 1fr auto; gap: 10px }

.cut { min-width: 108px; font-size: 1.05rem }

.groove {
  display: grid;
  align-content: center;
  gap: 3px;
  min-height: 72px;
  padding: 4px 10px;
  border-radius: 7px;
  background: linear-gradient(#b4b8b5, #dcdedb 30%, #c3c6c4);
  box-shadow: inset 0 2px 5px #0008;
  color: #22261f;
  text-align: center;
}

p { margin: 0; font-size: 0.8rem; line-height: 1.25 }
.vacant p { font: italic 1.05rem Georgia, "Times New Roman", serif }

#offcut { width: 100%; height: 42px; fill: var(--tape) }

.choices { display: grid; grid-template-columns: 1fr 1fr; gap: 4px }
.choices :global(button) { padding: 0 14px }

@media (prefers-reduced-motion: no-preference) {
  #offcut { animation: turn-over 160ms ease-out }
}

@keyframes turn-over {
  from { scale: 0 1 }
}

@media (max-width: 700px) {
  .block { grid-template-columns: 1fr auto; gap: 6px }
  .cut { min-width: 0 }
  .groove { grid-area: 1 / 1 / 2 / 3; min-height: 86px }
}
