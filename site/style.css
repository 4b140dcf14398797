@import "stet/look";

/* These styles are for the whole page. Each view's own are in the .css file beside it. */
@palette { color: #b8431f; gray: warm }

:root {
  --font-heading: "Iowan Old Style", Charter, Georgia, "Liberation Serif", serif;
  --font-sans: "Helvetica Neue", Helvetica, Arial, sans-serif;
  --counter: light-dark(#f7f1e6, #171412);
  --food: light-dark(#d9663b, #e0714a);
  --fat: light-dark(#e7b02e, #e2b544);
  --scraps: light-dark(#7d5a44, #a9846b);
  --water: light-dark(#6db1d4, #5da3c8);
}

@media screen {
  html, body { background: var(--counter) }
}

.ranking-popover { --popover-width: 22rem }
.offers { max-height: min(18rem, var(--available-height)) }

dialog:has(form) { width: min(32rem, 100vw - 1.5rem) }
dialog h2 { font: 700 1.35rem / 1.2 var(--font-heading); overflow-wrap: anywhere }

@media screen {
  .paper-only { display: none }
}

@media print {
  :root { color-scheme: light }
  .screen-only { display: none !important }
}

@page { margin: 15mm }
