.scores { display: grid; gap: 8px; padding: 14px 16px }
h2 { font-size: 1.2rem }
p { color: var(--faint); font-size: .8rem }
.scores :global(:is(th, td)) { height: auto; padding: 4px 10px; background: var(--cloth) }
.scores :global(tbody tr:last-child) { color: var(--brass); font-weight: 700 }
