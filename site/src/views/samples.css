.samples { display: flex; flex-direction: column; gap: 10px; padding: 14px 16px }
header { display: flex; flex-wrap: wrap; align-items: center; justify-content: space-between; gap: 8px }
h2 { font-size: 1.2rem }
h3 { color: var(--student); font-size: 1.1rem }
.budget { color: var(--brass); font-size: .875rem; font-weight: 600 }
.how { margin-top: -8px; font-size: .8rem }

.settings {
  display: grid;
  grid-template-columns: auto repeat(3, 1fr);
  gap: 4px;
  margin: 0 0 4px;
  padding: 0;
  border: 0;
  color: var(--faint);
  font-size: .8rem;
  text-align: center;
}

.speed { align-self: center; padding-right: 6px; text-align: right }

.setting {
  position: relative;
  display: flex;
  flex-direction: column;
  align-items: center;
  justify-content: center;
  gap: 2px;
  height: 38px;
  margin: 0;
  border: 1px solid var(--line);
  border-radius: 7px;
  background: #ffffff08;
  color: var(--ink);
  font-size: .8rem;
  line-height: 1.1;
}

.setting:hover { background: #ffffff14 }
.setting:has(:checked) { border-color: var(--brass); background: #d2a5482b }
.setting:has(:focus-visible) { outline: 2px solid var(--brass); outline-offset: 1px }
.setting input { position: absolute; inset: 0; width: 100%; height: 100%; margin: 0; opacity: 0; cursor: pointer }
.dots { display: flex; gap: 3px }
.dots:empty { display: none }
.dots i { width: 7px; height: 7px; border-radius: 50% }

.student { display: grid; gap: 6px; padding-top: 10px; border-top: 1px solid var(--line) }
.student .muted, .habits { font-size: .85rem }
.sample { display: flex; flex-wrap: wrap; align-items: center; gap: 0 10px }
.sample > div { flex: 1 }
.sample :global(canvas) { width: 112px; height: 48px }
.made { font-size: .8rem; font-weight: 600; line-height: 1.3 }
dl { display: grid; grid-template-columns: repeat(3, 1fr); gap: 0; margin: 0; line-height: 1.25 }
dt { color: var(--faint); font-size: .68rem }
dd { margin: 0; font-size: .8rem; font-variant-numeric: tabular-nums }
