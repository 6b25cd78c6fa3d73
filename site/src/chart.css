.window { display: grid; gap: .75rem; break-inside: avoid; print-color-adjust: exact }

.pane {
  display: flex;
  flex-direction: column;
  gap: .25rem;
  padding: 1.75rem;
  border: 1px solid color-mix(in srgb, var(--tint) 40%, var(--card));
  border-radius: 1rem;
  background: color-mix(in srgb, var(--tint) 12%, var(--card));
  text-align: center;
}

/* The overlooked strengths are the point of the exercise, so their pane is lit. */
.pane.only-colleagues {
  background: radial-gradient(at 50% 80%, color-mix(in srgb, var(--tint) 42%, var(--card)), color-mix(in srgb, var(--tint) 15%, var(--card)) 75%);
}

.pane p { font-size: .92rem; opacity: .8 }
.pane .nothing { margin-block: auto; padding-top: 1rem; font-style: italic }
.pane :global(.words) { justify-content: center; margin-block: auto; padding-top: 1rem }
.pane :global(li) { background: var(--card); font: 1.4rem var(--font-heading); box-shadow: 0 1px 3px color-mix(in srgb, var(--tint) 45%, transparent) }
.neither :global(li) { font: .9rem var(--font-sans); box-shadow: none }

@media (min-width: 44rem), print {
  .window { grid-template-columns: 1fr 1fr }
  .pane { min-height: 15rem }
  .both { border-start-start-radius: 7rem }
  .only-colleagues { border-start-end-radius: 7rem }
}
