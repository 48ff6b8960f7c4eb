.forecast { fill: var(--forecast); }
