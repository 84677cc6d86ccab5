.stars { display: inline-flex; gap: 0.1em; vertical-align: middle; }
.stars span { display: flex; opacity: 0.35; }
.stars .earned { opacity: 1; }
.earned :global(svg) { fill: #ffa81e; }
