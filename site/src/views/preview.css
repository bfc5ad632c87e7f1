.consequences { display: grid; font-size: .8rem; text-align: start; }
.remark { font-size: .75rem; }
.tone-neutral { color: var(--muted-foreground); }
.tone-good { color: var(--good); }
.tone-wasteful { color: var(--wasted); }
.tone-bad { color: var(--late); font-weight: 600; }

/* The card hangs well below the pointer, so that it doesn't hide the build that's growing. */
.drag-card {
  position: fixed;
  z-index: 10;
  left: clamp(.25rem, var(--x) - 2rem, 100vw - 22.5rem);
  display: flex;
  align-items: center;
  gap: .6rem;
  max-width: 22rem;
  margin-top: 2.6rem;
  padding: .5rem .75rem;
  border: 1px solid var(--border);
  border-radius: 10px;
  background: var(--card);
  box-shadow: 0 8px 28px #0004;
  font-size: .8rem;
  pointer-events: none;
}
