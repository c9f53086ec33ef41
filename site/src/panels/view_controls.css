.view-controls { position: relative }
.arrows { position: absolute; bottom: 0.5rem; left: 0.5rem; display: flex; gap: 0.25rem }

/* A phone's picture is too small to have buttons on it, so they get a row of their own. */
@media (max-width: 60rem) {
  .view-controls {
    display: flex;
    flex-wrap: wrap-reverse;
    justify-content: end;
    gap: 0.25rem;
    padding: 0.4rem 0.5rem;
    border-bottom: 1px solid var(--edge);
  }

  .view-controls > :global(*) { position: static }
  .view-controls :global(button) { width: 2.5rem; min-width: 0; height: 2.5rem; min-height: 0; padding: 0 }
  .arrows { margin-right: auto }
}

/* On a sideways phone (see style.css), its row stops at the tools, so it has no line under it. */
@media (orientation: landscape) and (max-height: 37.5rem) and (pointer: coarse),
  (orientation: landscape) and (max-height: 30rem) and (max-width: 60rem) {
  .view-controls { border: 0 }
}
