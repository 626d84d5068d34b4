.casing { stroke: #3a403b; stroke-width: 2; stroke-linejoin: round }
.tag { fill: var(--lit) }
.gap { fill: none; stroke: var(--lit); stroke-width: 3 }
.glow { fill: var(--lit); opacity: 0.45; pointer-events: none }
.name { fill: #17130a; font-size: 21px }

.delay, .notice { stroke-linejoin: round; paint-order: stroke; pointer-events: none }
.delay { font-size: 15px; stroke: #eadfc2; stroke-width: 5 }

.record { --lit: #2b2622 }
.record .gap { stroke: var(--cream) }
.record .name { fill: #ff8f7a; font-size: 14px }

.paused { --lit: var(--gold) }
.paused .name { fill: #17130a }
.paused .gap { display: none }
.notice { fill: var(--gold); font-size: 19px; stroke: var(--tape); stroke-width: 9 }

.muted-head { --lit: #98958a }
.muted-head .name { fill: #4b483f }

/* On a phone the deck is small, so the heads grow to suit a finger. */
@media (max-width: 600px) {
  .casing, .tag, .glow { scale: 1.5; transform-origin: 0 -54px }
  .reach { scale: 1.9 1.3 }
  .name { font-size: 36px }
  .record .name { font-size: 24px }
  .delay { font-size: 30px }
  .notice { font-size: 22px }
}
