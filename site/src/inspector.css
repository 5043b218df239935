/* Its height is fixed, so that the shoe doesn't change size under the pointer. */
.inspector {
  display: grid;
  grid-template-columns: 3fr 4fr 4fr;
  gap: 0 1.25rem;
  height: 2.3rem;
  font-size: 0.8rem;
  line-height: 1.1rem;
  color: #b7cdc9;
}

p { margin: 0 }
p::first-letter { text-transform: uppercase }
.figure { white-space: nowrap }
b { color: var(--chalk) }
.invitation { grid-column: 1 / -1 }

@media (56rem <= width < 72rem) {
  .inspector { height: 3.4rem }
}

@media (width < 50rem) {
  .inspector { display: block; height: 6.6rem }
}
