.patterns { display: grid; grid-template-columns: repeat(6, 1fr); gap: 2px }

.patterns button {
  display: grid;
  align-content: start;
  justify-items: center;
  gap: 0.2rem;
  padding: 0.4rem 0.1rem 0.3rem;
  border-radius: 8px;
  font-size: 0.72rem;
  line-height: 1.1;
  text-align: center;
  white-space: normal;
  color: var(--muted-foreground);
}

.patterns button:hover { background: var(--well) }
.patterns button[aria-pressed=true] { background: var(--well); color: var(--primary-text); box-shadow: inset 0 0 0 1.5px }

svg { width: 2.1rem; height: 3rem }
path { fill: none; stroke: currentColor; stroke-width: 4.5; stroke-linejoin: round }
circle { fill: currentColor }

.order {
  display: grid;
  grid-template-columns: repeat(12, 1fr);
  height: 1.6rem;
  margin: 0;
  padding: 0;
  border-radius: 6px;
  background: var(--well);
  list-style: none;
}

.order li { display: grid; margin: 0 }
.order button { display: block; padding: 0; border-radius: 6px; font-size: 0.75rem; text-align: center }
.order button:hover { box-shadow: inset 0 0 0 1.5px }
.order button[aria-pressed=true] { background: var(--primary); color: var(--primary-foreground) }

.tools { display: flex; gap: 0.4rem }
.tools button { flex: auto }
