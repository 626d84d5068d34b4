.plate {
  background: linear-gradient(170deg, #f3ead2, #ddd0ad);
  border-radius: 14px;
  box-shadow: inset 0 2px 0 #fffdf3, inset 0 -3px 0 #0003, 0 8px 24px #0008;
}

svg {
  display: block;
  width: min(100%, max(640px, var(--width-that-fits)));
  margin: 0 auto;
  overflow: visible;
  fill: var(--print);
  touch-action: none;
  user-select: none;
}

.tape { fill: none; stroke: var(--tape) }
.shadow { fill: none; stroke: #0002; translate: 2px 5px }

.hint {
  position: relative;
  margin: 0;
  padding: 8px 0;
  color: var(--print);
  font: italic 0.9rem Georgia, "Times New Roman", serif;
  text-align: center;
}

/* A wider deck has room for its hints in the corners. */
@media (min-width: 601px) {
  .hint { display: none }
}
