header { display: flex; flex-wrap: wrap; align-items: center; gap: 4px 8px; padding: 10px 0 }
h1 { margin-right: 8px; font-size: 1.75rem; font-weight: 500; letter-spacing: 0 }
.challenge { margin-right: auto; padding-top: 5px; color: var(--faint); font-size: .9rem }
.extras { display: flex; flex-wrap: wrap; gap: 4px 8px }
.level { display: grid; padding: 5px 2px; line-height: 1.3 }
.level small { color: var(--faint) }

.by-hand { width: min(34rem, 100vw - 24px); max-width: none }
.by-hand p { margin: 8px 0 12px }
.by-hand textarea { width: 100%; max-height: none; font-family: monospace; word-break: break-all; resize: none }
.by-hand footer { display: flex; justify-content: flex-end; margin-top: 14px }

/* The menu goes beside the challenge's name, which leaves a row for the other buttons. */
@media (max-width: 700px) {
  h1 { flex-basis: 100%; font-size: 1.5rem }
  .challenge { padding: 0 }
  .extras { flex-basis: 100%; order: 1 }
  header .ghost { padding-inline: 4px }
  header .ghost :global(svg) { display: none }
}

@media (min-width: 1061px) and (max-height: 800px) {
  header { padding: 4px 0 }
  h1 { font-size: 1.5rem }
}
