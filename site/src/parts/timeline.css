ol { list-style: none; padding: 0 0 0 0.3rem }

li {
  position: relative;
  display: grid;
  gap: 0.2rem;
  margin: 0;
  padding: 0 0 1.1rem 1.1rem;
  border-inline-start: 2px solid var(--frame-edge);
}

li:last-child { border-color: transparent }

li::before {
  content: "";
  position: absolute;
  inset: 0.25rem auto auto -6px;
  width: 10px;
  height: 10px;
  border-radius: 50%;
  background: var(--steel);
}
