.tools {
  display: flex;
  flex-wrap: wrap;
  align-items: center;
  gap: 8px 12px;
  min-height: 48px;
  padding: 8px;
  border-block: 1px solid var(--line);
  background: #16142a;
}

.stepper { display: flex; flex: 0 0 max(25% - 16px, 224px); align-items: center; justify-content: space-between }
.position, #stretch { font-size: .85rem; font-variant-numeric: tabular-nums; white-space: nowrap }
.handover { min-width: 9.75rem }
.undo { display: flex }

/* Where the row is too short, the three names go below the question together. */
.names { display: flex; flex-wrap: wrap; align-items: center; gap: 6px }
.students { display: flex; flex: 1; gap: 6px }
#stretch { min-width: 6.25rem; color: var(--faint); text-align: right }
.name { border: 1px solid var(--student); background: none; color: var(--student); font-weight: 600 }
.name:hover { background: #ffffff1a }
.name[aria-pressed="true"] { background: var(--student); color: var(--night) }
.sure[aria-pressed="true"] { background: var(--ink); color: var(--night) }

.judgment { display: flex; flex-wrap: wrap; gap: 0 22px; margin: 0; padding: 0 6px; color: var(--faint); font-size: .9rem; list-style: none }
.judgment li { margin: 0 }

@media (min-width: 1061px) and (max-height: 800px) {
  .tools { min-height: 40px; row-gap: 4px; padding-block: 4px }
}

@container (width < 640px) {
  .tools button { min-height: 40px }
  .stepper, .names { flex: 1 0 100% }
  .position { line-height: 1; text-align: center; white-space: normal }
  .handover, .name, .sure { flex: 1 }
  .names { order: 1 }
  #stretch { text-align: left }
}
