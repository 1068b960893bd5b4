.editor {
  --code-min-height: 9rem;
  --code-max-height: 22rem;
}

header { display: flex; align-items: center; justify-content: space-between; gap: 1rem; }
header input { width: min(15rem, 60%); }

#problems { margin: 0; padding: 0; list-style: none; color: #ffb4a8; overflow-wrap: anywhere; }

.guide {
  display: grid;
  grid-template-columns: repeat(auto-fill, minmax(9.5rem, 1fr));
  gap: 0.75rem 1.25rem;
  margin: 0;
  font-size: 0.8125rem;
}

.guide div { display: block; }
.guide dt { color: var(--ivory); font-family: ui-monospace, monospace; }
.guide dd { margin: 0; color: var(--faint); }
