@import "stet/look";

@palette { color: #f0b429; gray: warm }

:root {
  --radius: 7px;
  --cream: #f3ead2;
  --dim: #b9b7a2;
  --tape: #2a1a12;
  --print: #5c523c;
  --red: #e2503a;
  --gold: #f0b429;
  --blue: #4d9fdc;
  --green: #45ad6a;
}

body { min-height: 100dvh; background: radial-gradient(ellipse at top, #29322a, #121512 75%) }

/* The deck narrows in a low window, so that the keyboard stays in view below it. */
main {
  --width-that-fits: calc((100dvh - 394px) * 2.67);

  display: flex;
  flex-direction: column;
  gap: 10px;
  max-width: calc(clamp(1000px, var(--width-that-fits) + 24px, 1500px) + var(--beside, 0px));
  margin: 0 auto;
  padding: 10px 12px;
  background: none;
  color: var(--cream);
}

/* A wide window has the takes beside the instrument, and any other has them below it. */
@media (min-width: 1180px) {
  main { --beside: 210px; display: grid; grid-template: auto auto auto 1fr / minmax(0, 1fr) 200px }
  main > header { grid-column: 1 / 3 }
  .takes { grid-area: 2 / 2 / 5 / 3 }
}

.console { display: grid; grid-template-columns: 1fr 1.9fr 1fr; gap: 10px }

@media (max-width: 960px) {
  .console { grid-template-columns: repeat(auto-fit, minmax(max(16rem, 40%), 1fr)) }
  .keyboard { grid-area: 1 / 1 / 2 / -1 }
}

.panel {
  display: grid;
  gap: 8px;
  min-width: 0;
  padding: 10px 12px;
  border-radius: 12px;
  background: linear-gradient(#2c332c, #212621);
  box-shadow: inset 0 1px 0 #fff2, 0 4px 12px #0007;
}

main button {
  min-height: 32px;
  padding: 0 10px;
  border: 1px solid #0c0e0c;
  background: linear-gradient(#48514a, #363d37);
  box-shadow: inset 0 1px 0 #fff2;
  color: var(--cream);
  font-size: 0.85rem;
  font-weight: 600;
}

main button:hover:enabled { filter: brightness(1.15) }

main button:is([aria-pressed="true"], .primary:enabled) {
  background: var(--lit, var(--gold));
  color: #17130a;
}

.head-one { --lit: #f0654e }
.head-two { --lit: var(--gold) }
.head-three { --lit: var(--green) }

svg text { font-weight: 700; text-anchor: middle; dominant-baseline: central }
svg [tabindex] { cursor: grab }
svg [tabindex]:focus { outline: none }
svg [tabindex]:focus-visible:not(.pressed) { outline: 2px dashed var(--print) }
svg .held { cursor: grabbing }

/* Unless it's on a touch screen, a button shows its shortcut in a corner. */
@media not (pointer: coarse) {
  button[aria-keyshortcuts] { position: relative }

  button[aria-keyshortcuts]::after {
    content: attr(aria-keyshortcuts) / "";
    position: absolute;
    inset: 2px 3px auto auto;
    font-size: 0.6rem;
    line-height: 1;
    text-transform: uppercase;
    opacity: 0.75;
  }

  /* A toast that was brought up by a key shows its own, which screen readers announce. */
  .toast:has(kbd) button::after { content: none }
}
