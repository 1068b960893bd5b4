.picture {
  display: block;
  width: 100%;
  user-select: none;
  background: radial-gradient(ellipse 70% 62% at 50% 60%, #232a52, var(--night));
}

.leaving { pointer-events: none; }
.invitation { fill: var(--faint); font: italic 22px var(--font-heading); text-anchor: middle; }
