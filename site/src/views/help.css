.help { width: min(40rem, 100vw - 24px); max-width: none }
h2 { font-size: 1.5rem; outline: none }
p, ol, details { margin: 12px 0 0 }
ol { display: grid; gap: 8px; padding-left: 22px }
b { color: var(--brass) }
footer { display: flex; justify-content: flex-end; margin-top: 14px }
