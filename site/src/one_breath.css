p { font-weight: bold; line-height: 1.35; overflow-wrap: anywhere; }

/* A phrase moves to the next line whole, and breaks only if it's wider than that. */
span { display: inline-block; }
