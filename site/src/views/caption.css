.caption {
  display: flex;
  flex-wrap: wrap;
  align-items: center;
  gap: 0.5rem 1rem;
  min-height: 4.25rem;
  padding: 0.5rem 1.25rem;
  border-top: 1px solid var(--border);
}

p { display: grid; flex: 1 1 18rem; margin: 0; }
strong { color: var(--kind, var(--ivory)); font: 1.2rem / 1.3 var(--font-heading); overflow-wrap: anywhere; }
.own { color: var(--own); font-style: normal; }
span { color: var(--faint); }

/* This leaves room for a name to wrap, so that the table doesn't move under the pointer. */
@media (max-width: 1080px) {
  .caption { min-height: 6rem; }
}

/* A form gets two lines, whatever the caption shows in its place, and a longer one scrolls. The
   padding is for fonts that are taller than their lines, which would always have a scroll bar. */
.marked .headline { max-height: 2.8em; margin-block: -0.1em; padding-block: 0.1em; overflow-y: auto; }
.caption.marked { min-height: 5.5rem; }

@media (max-width: 1080px) {
  /* A phone hides its scroll bars, so half of the next line shows that there's more. */
  .marked .headline { max-height: 3.4em; }
  .caption.marked { min-height: 7.75rem; }
}
