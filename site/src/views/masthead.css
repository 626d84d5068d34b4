header {
  position: relative;
  display: grid;
  grid-template-columns: auto 1fr auto;
  align-items: center;
  gap: 6px 18px;
}

h1 { margin: 0; font: italic 700 1.75rem/1.2 Georgia, "Times New Roman", serif }

p { margin: 0; color: var(--dim); font-size: 0.85rem; line-height: 1.15 }
[role="alert"] { color: var(--gold) }

/* Its height is fixed, so that nothing moves under the finger that turns the sound on. */
.invitation { display: flex; align-items: center; height: 32px }
.tools { display: flex; gap: 4px }

/* Undo is offered in the invitation's place, where it covers no control. */
header:has(:global(.toast)) .invitation { visibility: hidden }
header :global(.toasts) { --toasts-inset: 7px 0 auto; width: max-content; margin: 0 auto }
header :global(.toast) { margin: 0; padding: 2px 2px 2px 12px; border-color: var(--gold) }
header :global(.toast button) { margin: 0; padding: 0 18px }
header :global(.toast-dismiss) { display: none }

/* That place stays with the offer when the page is scrolled down to the shelf. */
@media (max-width: 1179px) {
  header:has(:global(.toast)) {
    position: sticky;
    top: 0;
    z-index: 2;
    margin: -10px -12px;
    padding: 10px 12px;
    background: #212821;
  }
}

/* While Undo is offered, the word that the sound is starting takes the title's place. */
header:has(:global(.toast)):has(.starting) h1 { opacity: 0 }

header:has(:global(.toast)) .starting {
  position: absolute;
  inset: 0;
  grid-area: 1 / 1 / 2 / 2;
  align-content: center;
  visibility: visible;
}

@media (max-width: 700px) {
  header { grid-template-columns: 1fr auto; column-gap: 4px }
  h1 { font-size: 1.15rem }
  .invitation { grid-area: 2 / 1 / 3 / 3; justify-content: center }
  header :global(.toasts) { --toasts-inset: 51px 0 auto }
  .invitation button { flex: 1 }
  .tools > :global(button) { padding: 0 6px; font-size: 0.78rem }
}
