.settings { display: grid; grid-template-columns: repeat(auto-fit, minmax(14rem, 1fr)); gap: 0.75rem 1.5rem; }

.hear { display: flex; align-items: baseline; gap: 0.6rem; text-align: start; white-space: normal; }
