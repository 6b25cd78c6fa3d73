.welcome { display: grid; align-content: center; gap: 2rem 4rem; max-width: 66rem; min-height: 100dvh; margin-inline: auto; padding: 2rem 1.25rem }
.entry { align-self: center }

.sample { display: grid; grid-template-columns: 1fr 1fr; gap: .5rem; margin: 0; text-align: center }
.sample > div { display: block; padding: 1.6rem .5rem; border-radius: .75rem; background: color-mix(in srgb, var(--tint) 16%, var(--card)) }
.sample > .both { border-start-start-radius: 4.5rem }
.sample > .only-colleagues { border-start-end-radius: 4.5rem; background: color-mix(in srgb, var(--tint) 36%, var(--card)) }
.sample dt { color: inherit; font-size: .85rem; opacity: .8 }
.sample dd { margin: 0; font: 1.6rem var(--font-heading) }

@media (min-width: 56rem) {
  .welcome { grid-template-columns: 1fr 24rem }
  .entry { grid-row: span 2 }
}
