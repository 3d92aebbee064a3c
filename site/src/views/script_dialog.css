.script { width: min(38rem, 100vw - 2rem); max-width: none }
textarea { height: 10rem; field-sizing: fixed; font: 0.8rem/1.5 var(--font-code) }
.copy { margin-inline-end: auto }
form { gap: 0.8rem }
form > p { margin: 0 }
