.ribbon {
  grid-area: ribbon;
  padding: 0.7rem 1.25rem 0.4rem;
  background: #0a2226;
  color: var(--chalk);
  font-variant-numeric: tabular-nums;
}

header { display: flex; flex-wrap: wrap; align-items: baseline; justify-content: space-between; gap: 0.1rem 1rem }
h2 { color: #9dbbb7 }
p { margin: 0 }
.sum { font-size: 0.85rem }

.legend { display: flex; align-items: center; gap: 0.4rem; font-size: 0.75rem; color: #9dbbb7 }
.swatches { display: flex; width: 6rem; height: 0.5rem; border-radius: 1rem; overflow: hidden }
.swatches span { flex: 1 }

.strands { contain: layout size; display: flex; height: 4.5rem; margin-bottom: 1.5rem }

.strand {
  position: relative;
  display: flex;
  flex: none;
  flex-direction: column;
  align-items: stretch;
  justify-content: end;
  gap: 0;
  min-width: 0;
  padding: 0;
  border-radius: 4px;
  font-size: 0.7rem;
  line-height: 1rem;
  text-align: center;
  cursor: pointer;
  transition: none; /* Its color changes in every frame, which would keep restarting the look's. */
}

.strand:hover, .picked { background: #ffffff14 }
.strand:focus-visible { outline: 2px solid #fff }

.force { display: flex; justify-content: center; white-space: nowrap }
.bar { margin-inline: 1px; border-radius: 3px 3px 0 0; background: currentColor; opacity: 0.5 }
.cord { height: 1rem; background: currentColor }
.strand:first-child .cord { border-radius: 1rem 0 0 1rem }
.strand:last-child .cord { border-start-end-radius: 1rem; border-end-end-radius: 1rem }
.length { font-weight: 600; color: #0b1a1c }

.eyelet {
  position: absolute;
  z-index: 1;
  right: -2px;
  bottom: -3px;
  width: 4px;
  height: calc(1rem + 6px);
  border-radius: 2px;
  background: #c99a3c;
  box-shadow: 0 0 0 1px #0a2226;
  transition: background 0.3s;
  pointer-events: none;
}

.eyelet.sliding { background: #fff; transition-duration: 0s }

/* A lock is a turn of lace round the eyelet, as it is on the shoe. */
.locked::before {
  content: "";
  position: absolute;
  inset: -2px -5px;
  border: 3px solid var(--chalk);
  border-radius: 7px;
  box-shadow: 0 0 0 1px #0a2226, inset 0 0 0 1px #0a2226;
}

.eyelet span { position: absolute; top: 100%; left: 50%; translate: -50%; color: #e2bd6b }

/* A label is left out where there's no room for it. A container query on each strand would be
   more exact, but it slows every frame. */
.roomy .force span::after { content: "\202fN" }
.cramped :is(.length, .eyelet span) { display: none }

@media (width < 70rem) {
  .strand:not(.roomy) :is(.length, .eyelet span) { display: none }
}

@media (width < 40rem) {
  .strand:not(.ample) .length, .eyelet span { display: none }
  .strand:not(.ample) .force span::after { content: none }
  .crowded { display: none }
  .force { font-size: min(0.7rem, (100vw - 2.5rem) * 0.03) } /* ribbon.stet goes by this size. */
  .strands { margin-bottom: 0.7rem }
}
