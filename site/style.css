@import "stet/look";

@palette { color: #a4501e; gray: warm }

:root {
  --font-heading: "Iowan Old Style", "Palatino Linotype", Palatino, Georgia, serif;
  --radius: 10px;
  --paper: light-dark(#faf4e8, #201a16);
  --well: light-dark(#efe4cf, #332a23);
  --secondary: var(--well);
  --floor: #0f3439;
  --chalk: #f3ecdc;
}

body { background: var(--paper) }

main {
  display: grid;
  grid-template:
    "floor masthead" auto
    "floor panel" minmax(0, 1fr)
    "ribbon panel" auto
    / minmax(0, 1fr) 22.5rem;
  height: 100dvh;
  min-height: 36rem;
}

.masthead { grid-area: masthead; padding: 1.1rem 1.25rem 0.9rem }
.masthead h1 { font-size: 1.7rem; line-height: 1.15 }
.masthead p { margin-top: 0.3rem; color: var(--muted-foreground) }

/* Painted floorboards, under a lamp. */
.floor {
  grid-area: floor;
  position: relative;
  container-type: size;
  --picture-height: min(100cqh, 105cqw); /* Any taller, and the loose ends would be cut off. */
  overflow: hidden;
  color: var(--chalk);
  background:
    repeating-linear-gradient(90deg, #0000 0 118px, #0003 118px 120px, #fff1 120px 121px) center,
    radial-gradient(ellipse at 50% 50%, #2b6f70, var(--floor) 85%);
}

/* The floor's height is set here alone. In two columns it's what the straight lace leaves. But a
   swipe on the picture doesn't scroll, so 48px of the window is always left to swipe on. */
.floor { --tallest: calc(100svh - 48px) }

@media (width < 56rem) {
  .floor { height: min(clamp(18rem, 66svh, 105vw), var(--tallest)) }
}

/* The page's least height of 36rem, less 10.75rem of straight lace, makes a floor of 25.25rem. With
   those 48px it needs a window of 28.25rem, which is rounded up here. In a lower window, the floor
   sets the page's height. */
@media (width >= 56rem) and (height < 28.5rem) {
  .floor { height: var(--tallest) }
  main { height: auto; min-height: 0 }
  .panel { contain: size }
}

.peek {
  position: absolute;
  right: clamp(0.5rem, 2.2cqw, 1.25rem);
  bottom: 0.7rem;
  padding: 0.3rem 0.7rem 0.3rem 0.4rem;
  border-radius: 2rem;
  background: #0a2226cc;
  color: inherit;
  font-size: 0.85rem;
}

.panel {
  grid-area: panel;
  display: flex;
  flex-direction: column;
  gap: 1.1rem;
  padding: 0.2rem 1.25rem 1.1rem;
  overflow-y: auto;
}

.settings { display: grid; gap: 1.1rem }

.panel section { display: grid; gap: 0.5rem }

h2 {
  font: 700 0.72rem var(--font-sans);
  letter-spacing: 0.08em;
  text-transform: uppercase;
  color: var(--muted-foreground);
}

.segmented { display: flex; background: var(--well) }
.segmented button { flex: 1 }
.extras button { padding-inline: 0.3rem }

/* Messages lie over the title, since there are buttons where toasts usually go. There's room there
   for just the latest, which comes first. */
.toasts { --toasts-inset: 0.5rem 1rem auto auto }
.toast ~ .toast { display: none }

/* On a phone it's one column, and the buttons come straight after the shoe. */
@media (width < 56rem) {
  main {
    grid-template:
      "masthead" auto
      "floor" auto
      "controls" auto
      "ribbon" auto
      "settings" auto
      / minmax(0, 1fr);
    height: auto;
    position: relative;
  }

  .masthead { padding-block: 0.7rem }
  .masthead h1 { font-size: 1.4rem }

  .panel { display: contents }
  .controls { grid-area: controls; padding: 0.8rem 1rem 0.5rem }
  .settings { grid-area: settings; padding: 1rem }

  /* The gauges are far below the shoe, so their tally lies on the floor, across from "See inside". */
  .tally {
    position: absolute;
    grid-area: floor;
    left: 0.5rem;
    bottom: 0.7rem;
    padding: 0.3rem 0.7rem;
    border-radius: 2rem;
    background: #0a2226cc;
    color: var(--chalk);
    pointer-events: none;
  }
}
