.forecast { fill: var(--forecast); }
.forecast.planned { fill: var(--plan); }
