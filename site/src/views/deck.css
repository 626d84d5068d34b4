.plate {
  background: linear-gradient(170deg, #f3ead2, #ddd0ad);
  border-radius: 14px;
  box-shadow: inset 0 2px 0 #fffdf3, inset 0 -3px 0 #0003, 0 8px 24px #0008;
}

svg { display: block; width: 100%; overflow: visible; fill: var(--print); touch-action: none; user-select: none }

.tape { fill: none; stroke: var(--tape) }
.shadow { fill: none; stroke: #0002; translate: 2px 5px }
