header { display: flex; align-items: baseline; justify-content: space-between }
.tally { font-size: 0.85rem; font-weight: 600 }
.locked-in { font-size: 0.8rem; line-height: 1; color: var(--primary-text) }

.gauges { display: grid; gap: 1px; margin: 0; padding: 0; list-style: none }

.gauge {
  display: grid;
  grid-template-columns: 2.6rem 1fr 2.4rem 3.6rem 2rem;
  align-items: center;
  gap: 0.45rem;
  margin: 0;
  font-size: 0.8rem;
  color: var(--muted-foreground);
}

.feels-loose { --feel: light-dark(#2b6ea3, #7cc0f0) }
.feels-snug { --feel: light-dark(#1d7a3c, #62d488) }
.feels-pinching { --feel: light-dark(#c22b36, #ff8088) }

.track { position: relative; height: 0.85rem; border-radius: 4px; background: var(--well) }
.snug-band { position: absolute; inset-block: 0; background: #3fb56638 }
.fill { position: absolute; inset-block: 0.2rem; min-width: 3px; border-radius: 3px; background: var(--feel) }

.number { text-align: end }
.word { font-weight: 600; color: var(--feel) }

.padlock { display: grid; place-items: center; height: 1.5rem; padding: 0; border-radius: 6px; background: var(--well) }
.padlock[aria-pressed=mixed] { color: var(--primary-text); box-shadow: inset 0 0 0 1.5px }
.padlock[aria-pressed=true] { background: var(--primary); color: var(--primary-foreground) }
.padlock:disabled { opacity: 0.35 }
