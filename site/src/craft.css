.flame { fill: #ffe9b8; }

.ripple { fill: none; stroke: var(--gentle); stroke-width: 2; opacity: 0; }

@media (prefers-reduced-motion: no-preference) {
  .reeled-in { animation: reel-in 0.9s ease-in-out; }
  .ripple { animation: ripple 1.3s ease-out; }
}

@keyframes reel-in { from { translate: var(--from-x) var(--from-y); } }

@keyframes ripple {
  from { opacity: 1; }
  to { scale: 3.2; }
}
