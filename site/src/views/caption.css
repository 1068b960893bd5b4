.caption {
  display: flex;
  flex-wrap: wrap;
  align-items: center;
  gap: 0.5rem 1rem;
  min-height: 4.25rem;
  padding: 0.5rem 1.25rem;
  border-top: 1px solid var(--border);
}

p { display: grid; flex: 1 1 18rem; margin: 0; }
strong { color: var(--kind, var(--ivory)); font: 1.2rem / 1.3 var(--font-heading); }
.own { color: var(--own); font-style: normal; }
span { color: var(--faint); }

/* This leaves room for a name to wrap, so that the table doesn't move under the pointer. */
@media (max-width: 1080px) {
  .caption { min-height: 6rem; }
}
