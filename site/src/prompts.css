.prompts { display: flex; flex-direction: column; gap: var(--gutter) }

/* The slider is below, so while it shows, the words have room for their longest and never move it.
   Nor may the browser scroll to follow the buttons, which a match's ending pushes down.

   The longest are a caller with two lines (4.6rem), the gutter, the buttons (2.75rem), a gap (.6rem)
   and three lines about a hint (4.1rem). Apart from the gutter that's 12.1rem, rounded up. A test in
   looking_back.tests fails if they stop fitting. */
.has-stopped { --room: 12.1rem; height: calc(var(--room) + var(--gutter)); overflow-anchor: none }

/* In a narrow column the hint can take a fourth line (1.4rem). style.css explains the width. */
@container (max-width: 22.8rem) {
  .has-stopped { --room: 13.5rem }
}
