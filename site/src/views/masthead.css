header { display: flex; flex-wrap: wrap; align-items: center; gap: 4px 8px; padding: 10px 0 }
h1 { margin-right: 8px; font-size: 1.75rem; font-weight: 500; letter-spacing: 0 }
.challenge { margin-right: auto; padding-top: 5px; color: var(--faint); font-size: .9rem }
.level { display: grid; padding: 5px 2px; line-height: 1.3 }
.level small { color: var(--faint) }

@media (max-width: 700px) {
  h1 { font-size: 1.5rem }
  .challenge { flex-basis: 100%; padding: 0 }
  header .ghost { padding-inline: 4px }
  header .ghost :global(svg) { display: none }
}

@media (min-width: 1061px) and (max-height: 800px) {
  header { padding: 4px 0 }
  h1 { font-size: 1.5rem }
}
