.idle { padding-block-start: 1.1rem }
h3 { margin: 0 0 0.35rem; font-size: 1rem; break-after: avoid }
p { margin: 0 }

/* A model and its serial number stay on one line, unless that's too narrow for them. */
span { display: inline-block }
