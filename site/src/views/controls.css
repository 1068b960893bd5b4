.controls {
  display: flex;
  flex-wrap: wrap;
  align-items: center;
  gap: 0.5rem;
  padding: 0.7rem 1rem;
  border-bottom: 1px solid var(--border);
}

.play, .fold { min-width: 6rem; }

.tempo { display: flex; align-items: center; gap: 0.5rem; margin-right: auto; }
.tempo span { min-width: 3.6rem; color: var(--faint); white-space: nowrap; }
.tempo input { width: 7rem; }

.legend { display: flex; flex-wrap: wrap; }
.legend button:not(:hover) { background: none; }
.legend [aria-pressed="true"] { color: var(--ivory); }
.legend [aria-pressed="false"] { --kind: #555b80; color: var(--faint); text-decoration: line-through; }

/* The switch takes room, so the legend needs a row of its own sooner. */
@media (max-width: 1260px) {
  .legend:has(+ .grain) { order: 1; width: 100%; }
}

@media (max-width: 1080px) {
  .legend { order: 1; width: 100%; }
}

@media (max-width: 680px) {
  .grain { order: 2; width: 100%; }
  .grain button { flex: 1; }
}

@media (max-width: 520px) {
  .controls { gap: 0.4rem; padding-inline: 0.6rem; }
  .play, .fold { min-width: 5.5rem; }
  .tempo { flex: 1 1 0; flex-direction: column; gap: 0; font-size: 0.75rem; }
  .tempo input { width: 100%; }
  .legend { display: grid; grid-template-columns: 1fr 1fr; justify-items: start; }
}
