p { margin: 0.35rem 0 0; break-before: avoid }

/* A model and its serial number stay on one line, unless that's too narrow for them. */
span { display: inline-block }
