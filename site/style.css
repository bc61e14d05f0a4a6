@import "stet/look";

@palette { color: #e9b44c }

:root {
  --font-heading: "Iowan Old Style", "Palatino Linotype", Palatino, Georgia, serif;
  --ink: #f4ead9;
  --faint: #b3a4b3;
  --panel: #211826;
  --line: #3f3145;
  --parchment: #f3ead8;
}

body { background: #150f1a; color: var(--ink) }

/* Whatever belongs to one puppeteer takes its color from --seat. */
.you { --seat: #f0bd55 }
.ines { --seat: #5fd0c0 }
.otto { --seat: #c3a0ff }
