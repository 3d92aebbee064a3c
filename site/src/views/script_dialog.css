.script { width: min(38rem, 100vw - 2rem); max-width: none }
.copy { margin-inline-end: auto }
form { gap: 0.8rem }
form > p { margin: 0 }
