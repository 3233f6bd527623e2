@import "stet/look";

@palette { color: #0f5c73; gray: cool }

:root {
  --radius: 6px;
  --font-code: ui-monospace, "SF Mono", "Cascadia Mono", "DejaVu Sans Mono", monospace;

  /* These three mean the same on every screen and in every drawing. */
  --due: light-dark(#d03a22, #ff7a63);
  --doubt: light-dark(#bd8200, #f2bb3c);
  --done: light-dark(#1c8653, #4ccb8c);

  --steel: light-dark(#5d7382, #8fa5b3);
  --frame: light-dark(#f0f3f5, #1c252b);
  --frame-edge: light-dark(#c9d3d9, #3a4852);
}

@media screen {
  body { background: light-dark(#f4f6f7, #0d1317) }
}

main { overflow-wrap: anywhere }
.badges { display: inline-flex; flex-wrap: wrap; gap: 0.3rem; vertical-align: middle }
