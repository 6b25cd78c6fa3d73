form { max-width: none }

.choices { display: grid; grid-template-columns: repeat(auto-fill, minmax(10rem, 1fr)); gap: .5rem }

.choices label {
  display: flex;
  align-items: center;
  gap: .6rem;
  width: auto;
  padding: .7rem .85rem;
  border: 1px solid var(--border);
  border-radius: var(--radius);
  background: var(--card);
  cursor: pointer;
  transition: background-color .12s, border-color .12s;
}

.choices input { flex: none; margin: 0 }
.choices label:has(:enabled):hover { border-color: var(--primary) }
.choices label:has(:disabled) { color: var(--muted-foreground); cursor: default }

.choices label:has(:checked) {
  border-color: var(--primary);
  background: color-mix(in srgb, var(--only-me) 18%, var(--card));
}

/* The count and the button stay in view while a long list scrolls. */
.tray {
  position: sticky;
  bottom: .75rem;
  padding: .6rem .6rem .6rem 1rem;
  border: 1px solid var(--border);
  border-radius: 1rem;
  background: var(--card);
  box-shadow: 0 4px 18px rgb(0 0 0 / .08);
}

/* On a phone, the nav is along the bottom. */
@media (max-width: 48rem) { .tray { bottom: 4.75rem } }

.dots { display: flex; gap: .25rem }
.dots i { width: .7rem; height: .7rem; border: 2px solid var(--primary); border-radius: 50% }
.dots .filled { background: var(--primary) }
