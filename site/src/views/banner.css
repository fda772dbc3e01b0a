.banner { display: flex; flex-wrap: wrap; align-items: center; justify-content: flex-end; gap: 8px 16px; min-height: 64px; padding: 8px 12px 8px 18px }
.banner.over { border-color: var(--brass); background: linear-gradient(100deg, #4a3a22, var(--cloth) 70%) }

.result { display: flex; flex: 1 1 260px; flex-wrap: wrap; align-items: baseline; gap: 0 22px }
.result h2 { font-size: 1.6rem; font-weight: 500; letter-spacing: 0 }
.result b { color: var(--brass); font-family: var(--font-heading); font-size: 1.6rem }

.why { flex-basis: 100%; color: var(--faint); font-size: .9rem }
.lesson { flex-basis: 100%; font-size: .9rem }

.coach { flex: 1 1 260px }
.coach h2 { color: var(--brass); font-size: 1.2rem; line-height: 1.25 }
.coach p { font-size: .9rem }

.coach .tip { color: var(--faint); font-size: .85rem }

/* On a wide screen the samples are already in sight, and the tip fits beside the title. */
@media (min-width: 1061px) {
  .to-samples { display: none }
  .coach { display: grid; grid-template-columns: auto 1fr; align-items: baseline; column-gap: 18px }
  .coach p { grid-column: 1 / -1 }
  .coach .tip { grid-area: 1 / 2 }
}

@media (min-width: 1061px) and (max-height: 800px) {
  .banner { min-height: 50px; padding-block: 2px }
  .banner.over { padding-block: 6px }
  .coach h2 { font-size: 1.1rem }
}
