.trial-bar { display: flex; align-items: center; gap: 0.25rem; padding: 0 0.5rem 0.5rem }
.badge { margin-right: auto; background: var(--gold); color: var(--night); font-weight: 600 }
.testing { background: #7ee0c3 }
[aria-pressed="true"] { color: var(--gold) }

/* A large picture has room for it in the sky, and then doesn't move as a trial starts. */
@media (min-width: 60.01rem) {
  .trial-bar { position: relative; align-items: start; height: 0; padding-bottom: 0; translate: 0 0.5rem }
}

/* On a sideways phone (see style.css), it has a row of its own, however wide the screen is. */
@media (orientation: landscape) and (max-height: 37.5rem) and (pointer: coarse),
  (orientation: landscape) and (max-height: 30rem) and (max-width: 60rem) {
  .trial-bar { align-items: center; height: auto; translate: none }
}
