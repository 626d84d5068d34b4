.help { width: min(48rem, 100vw - 24px); max-width: none; background: #212621; color: var(--cream) }

.halves { display: flex; flex-wrap: wrap; gap: 12px 36px; margin-bottom: 16px; outline: none }
section { flex: 1 1 16rem }
.about-takes { flex-basis: 100% }
p { max-width: none; margin: 0 }
.aside { margin-top: 12px; color: var(--dim) }

h2 { margin: 0 0 10px; font: italic 700 1.3rem Georgia, "Times New Roman", serif }
ol { display: grid; gap: 8px; margin: 0; padding-left: 1.5rem }
b { color: var(--gold) }
