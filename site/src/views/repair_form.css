.repair { width: min(400px, 100vw - 24px); max-width: none }
h2 { margin: 0 }
