p { margin: 0.35rem 0 0; break-before: avoid }

/* A machine stays on one line if it fits, so that its serial number isn't read as the next one's. */
span { display: inline-block }
