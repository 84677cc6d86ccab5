.stars, .rosettes { display: inline-flex; gap: 0.1em; vertical-align: middle; }
.stars span, .rosettes span { display: flex; opacity: 0.35; }
.stars .earned, .rosettes .earned { opacity: 1; }
.earned :global(svg) { fill: #ffa81e; }
.rosettes .earned :global(svg) { fill: #ff3fa4; }
