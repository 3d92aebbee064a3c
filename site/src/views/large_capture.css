.question { min-height: 0; padding: 3rem 1rem; overflow-y: auto; overflow-wrap: anywhere }
.stack { max-width: 32rem; margin-inline: auto }
h2 { font-size: 1.25rem }
h3 { margin: 1rem 0 0; font-size: 0.9rem }
p { margin: 0 }
ul { display: grid; gap: 0.4rem; margin: 0; padding: 0; list-style: none }
.link { text-align: start; white-space: normal }
