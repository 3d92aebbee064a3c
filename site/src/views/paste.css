.paste { width: min(46rem, 100vw - 2rem); max-width: none }

textarea {
  height: 13rem;
  field-sizing: fixed;
  font-family: var(--font-code);
  font-size: 0.8rem;
}

.from-file { margin-inline-end: auto }

.bad-lines {
  min-width: 0;
  margin: 0;
  padding: 0;
  list-style: none;
}

.bad-lines code { overflow-wrap: anywhere }

form { gap: 0.8rem }
form > p { margin: 0 }
