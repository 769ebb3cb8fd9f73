# Reviews

## 2027-01-08, of 74c4eb7

Columns and rows count from 1.

### What was tried

The built page, in Chromium, with a mouse, emulated touch and keys. Apart from the two bugs and the gaps below, all of this was right:

- TICKET.md's six cases, apart from case 4's two friends.
- Sixteen games between friends on random knots, played at random, to snarl and to untangle, against a separate model of the rules. That compared places, refusals, counts and winners, and two hints in each game with plain minimax. In all 320 positions, looking back gave the Hint button's step with the right sentence, changed no save, and had no mark over a name tag.
- In 588 more positions, that each name tag is nearest to its own guest.
- The slider and its sentence, on every notch of a match, in 20 windows from 320×300 to 2560×1440.
- Double clicks and taps on "Second leg", drags off the floor, odd knot numbers, damaged saves, blocked storage, two tabs and a killed browser.

### Bugs

**1. Tapping a hint's gold ring can play a different step.**

- Input: start one game on knot 5 against Crafty, as Blue, and press Hint. It rings column 5, row 7 for Hana, and says "To step, tap the gold ring or press Enter. Blue stays at 8, and Orange rises from 9 to 10." Tap the ring's gold line at its leftmost point, which is 0.52 of a dot from its middle.
- Right answer: Hana steps to column 5, row 7, and it's 8 to 10, since that's what the page has just said a tap on the ring does.
- What it did: Hana stepped to column 4, row 7, Orange stayed at 9, and Crafty answered. Nothing said that this wasn't the hint.
- On knot 1, by mouse and by touch, the top of the ring sent Gus to column 6, row 5 and not row 6. Its right and bottom said "That's too far", and its left dropped the hint and picked up Ada. The four diagonals worked. Over the first hints of knots 1 to 6, none of 24 taps on the line's top, bottom or sides took the hint, and three played another step.

**2. A reload can replace a tab's match with one that was started separately in another tab.**

- Input: in tab A, start a match on knot 1 against Playful, as Orange, and move Elsa to column 6, row 4 by hand. Playful answers, and it's turn 4. In tab B, use New game to start a match of its own with the same choices, and play five turns by hints. Reload A.
- Right answer: A is at turn 4, 10 to 10, and can still earn a star. README.md says that each tab keeps its own game, and brings in only steps that were added "to that game". B added none to it.
- What it did: A showed B's match, at turn 12, 7 to 6, and was marked as helped, so it could no longer earn a star. Nothing said so. This needs B's match to begin with all of A's steps, so it's the lesser bug.

### For the owner to decide

README.md names the gaps behind the first two, but its rule 2 says "a star only for a win without help". Both were tried at turn 19 of the second leg of TICKET.md's case 6, with no help until then.

- **Should a hint in another tab cost the star?** Open a second tab, which resumes the match, and press Hint there. Take that step by hand in the first tab. The ending says "you've earned a star!", and the book keeps it. If that's acceptable, then hiding hints between the legs, which README.md asks about, protects little.
- **Should a hint outlast a killed browser, as the book does?** Press Hint, kill the browser at once, and open it again. The match is on the same turn, the hint is forgotten, and taking its step earns the star.
- **Should Hint be where "Second leg" was?** A double tap is ignored, but a second tap just over half a second after the first asks for a hint, if you're now Blue. That costs the match its star, with no warning and no way back.
