.remark, .advice { position: absolute; margin: 0; pointer-events: none }

/* The leg's width goes by the picture's height, so the bubble's place does too. */
.remark {
  top: calc(0.025 * var(--picture-height));
  left: calc(50% + 0.19 * var(--picture-height));
  max-width: min(14rem, 50cqw - 0.19 * var(--picture-height) - 0.4rem);
  padding: 0.5em 0.8em;
  border-radius: 0.9em;
  background: var(--bubble);
  color: #2b1c10;
  font: italic 600 clamp(0.75rem, 2cqw, 1.1rem) / 1.2 var(--font-heading);
  box-shadow: 0 3px 10px #0005;
  --bubble: #fffaf0;
}

.remark::before {
  content: "";
  position: absolute;
  top: 0.7em;
  right: calc(100% - 1px);
  border: 0.4em solid transparent;
  border-right: 0.65em solid var(--bubble);
}

.happy { --bubble: #c9f5c4; animation: hop 0.5s }

@keyframes hop { 40% { scale: 1.12 } }

@media (prefers-reduced-motion: reduce) { .happy { animation: none } }

.advice {
  top: calc(0.025 * var(--picture-height));
  left: clamp(0.5rem, 2.2cqw, 1.25rem);
  max-width: min(15rem, 48cqw - 0.17 * var(--picture-height));
  font-size: clamp(0.75rem, 1.9cqw, 1rem);
  line-height: 1.3;
  text-shadow: 0 1px 3px #000a;
}
