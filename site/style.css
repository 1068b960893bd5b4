@import "stet/look";

@palette { color: #f0c36a; gray: cool }

/* The page is always dark, so that its arches can glow. */
:root:has(.dark) {
  --night: #0f1226;
  --ground: #0a0c1b;
  --ivory: #f3ecdc;
  --faint: #a3a9c9;
  --own: #ff6a3d;
  --background: #0b0d1c;
  --card: #141833;
  --popover: #1a1f40;
  --muted: #181c38;
  --secondary: #232849;
  --accent: #232849;
  --muted-foreground: var(--faint);
  --border: #282d52;
  --font-heading: "Iowan Old Style", Palatino, "Palatino Linotype", Georgia, "Liberation Serif", serif;
}

/* Whatever stands for an echo takes its color from the kind of change. */
.kind-same { --kind: #ffc94d; }
.kind-moved { --kind: #4fd6c8; }
.kind-stretched { --kind: #9aa5ff; }
.kind-mirrored { --kind: #ff7fa5; }
.original { --kind: var(--ivory); }

.swatch {
  display: inline-block;
  flex: none;
  width: 18px;
  height: 10px;
  border: 4px solid var(--kind);
  border-bottom: 0;
  border-radius: 10px 10px 0 0;
}

main {
  display: grid;
  grid-template-columns: minmax(0, 1fr);
  gap: 1rem;
  max-width: 1280px;
  margin: 0 auto;
  padding: 1rem 20px 3rem;
}

h1, h2 { margin: 0; color: var(--ivory); font-family: var(--font-heading); font-weight: 400; }
h1 { font-size: 1.9rem; }
h2 { font-size: 1.35rem; line-height: 2rem; }

.masthead { display: flex; flex-wrap: wrap; align-items: center; gap: 0.5rem 1rem; }
.masthead p { margin: 0 auto 0 0; color: var(--faint); }

.theater { overflow: hidden; border: 1px solid var(--border); border-radius: 14px; background: var(--night); }

.desk {
  display: grid;
  grid-template-columns: repeat(2, minmax(0, 1fr));
  align-items: start;
  gap: 2rem;
  margin-top: 0.5rem;
}

@media (max-width: 980px) {
  main { padding-inline: 10px; }
  .desk { grid-template-columns: minmax(0, 1fr); }
}

/* The bottom of the picture is full, and the corners of its sky are always empty. */
.theater .zoomable-buttons { inset: 0.6rem 0.6rem auto auto; }

.desk tr:has([aria-current="true"]) { --row-background: var(--accent); }
