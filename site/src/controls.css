/* The columns are for "Hint", "Undo", "New game", and "Second leg" or "Next knot", and each is about
   in proportion to its icon and words. They're fixed shares so that the last keeps its place while
   it's empty, and no button ever moves. */
.game-buttons { display: grid; grid-template-columns: 2fr 2.2fr 3.1fr 3fr; gap: .4rem }
.game-buttons button { min-width: 0; min-height: 2.75rem; gap: .3rem; padding: 0; font-size: .875rem; white-space: nowrap }
.game-buttons button:not(.primary) { border-color: #ffffff26; background: #ffffff12 }
.game-buttons button:not(.primary):enabled:hover { background: #ffffff26 }

/* In a narrow column the icons go above the words, and the row is no taller. style.css explains the
   width. */
@container (max-width: 22.8rem) {
  .game-buttons button { flex-direction: column; gap: .1rem; font-size: .8rem; line-height: 1.2 }
}

/* In the question, "Give it up" goes on the left, since "Join hands" was on the right and may be
   tapped again. The dialog widget draws these buttons. */
:global(.confirm-buttons) { flex-direction: row-reverse; justify-content: space-between }
