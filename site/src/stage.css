/* pointers.stet takes the scale from the height, so this is never wider than its viewBox. */
svg {
  position: absolute;
  inset: 0;
  width: min(100%, var(--picture-height) * 1200 / 340);
  height: var(--picture-height);
  margin-inline: auto;
  overflow: visible;
  touch-action: none;
  user-select: none;
}

.can-grab { cursor: grab }
.grabbing { cursor: grabbing }
