# Reviews

## 2027-01-08, of 74c4eb7

Columns and rows count from 1.

### What was tried

The built page, in Chromium, with a mouse, emulated touch and keys. Apart from the two bugs and the gaps below, all of this was right:

- TICKET.md's six cases, apart from case 4's two friends.
- Sixteen games between friends on random knots, played at random, to snarl and to untangle, against a separate model of the rules. That compared places, refusals, counts and winners, and two hints in each game with plain minimax. In all 320 positions, looking back gave the Hint button's step with the right sentence, changed no save, and had no mark over a name tag.
- In 588 more positions, that each name tag is nearest to its own guest.
- The slider and its sentence, on every notch of a match, in 20 windows from 320×300 to 2560×1440.
- Double clicks and taps on "Second leg", drags off the floor, odd knot numbers, damaged saves, blocked storage, two tabs and a killed browser.

### Bugs

**1. Tapping a hint's gold ring can play a different step.**

- Input: start one game on knot 5 against Crafty, as Blue, and press Hint. It rings column 5, row 7 for Hana, and says "To step, tap the gold ring or press Enter. Blue stays at 8, and Orange rises from 9 to 10." Tap the ring's gold line at its leftmost point, which is 0.52 of a dot from its middle.
- Right answer: Hana steps to column 5, row 7, and it's 8 to 10, since that's what the page has just said a tap on the ring does.
- What it did: Hana stepped to column 4, row 7, Orange stayed at 9, and Crafty answered. Nothing said that this wasn't the hint.
- On knot 1, by mouse and by touch, the top of the ring sent Gus to column 6, row 5 and not row 6. Its right and bottom said "That's too far", and its left dropped the hint and picked up Ada. The four diagonals worked. Over the first hints of knots 1 to 6, none of 24 taps on the line's top, bottom or sides took the hint, and three played another step.

**2. A reload can replace a tab's match with one that was started separately in another tab.**

- Input: in tab A, start a match on knot 1 against Playful, as Orange, and move Elsa to column 6, row 4 by hand. Playful answers, and it's turn 4. In tab B, use New game to start a match of its own with the same choices, and play five turns by hints. Reload A.
- Right answer: A is at turn 4, 10 to 10, and can still earn a star. README.md says that each tab keeps its own game, and brings in only steps that were added "to that game". B added none to it.
- What it did: A showed B's match, at turn 12, 7 to 6, and was marked as helped, so it could no longer earn a star. Nothing said so. This needs B's match to begin with all of A's steps, so it's the lesser bug.

### For the owner to decide

README.md names the gaps behind the first two, but its rule 2 says "a star only for a win without help". Both were tried at turn 19 of the second leg of TICKET.md's case 6, with no help until then.

- **Should a hint in another tab cost the star?** Open a second tab, which resumes the match, and press Hint there. Take that step by hand in the first tab. The ending says "you've earned a star!", and the book keeps it. If that's acceptable, then hiding hints between the legs, which README.md asks about, protects little.
- **Should a hint outlast a killed browser, as the book does?** Press Hint, kill the browser at once, and open it again. The match is on the same turn, the hint is forgotten, and taking its step earns the star.
- **Should Hint be where "Second leg" was?** A double tap is ignored, but a second tap just over half a second after the first asks for a hint, if you're now Blue. That costs the match its star, with no warning and no way back.

## 2027-01-08, a second review, of 44e9c23

The program hasn't changed since the review above, so its two bugs and three questions stand. This one looked elsewhere.

### What was tried

The released page, in Chromium, with a mouse, keys and emulated touch. There was no real phone. Apart from the bug and the questions below, all of this was right:

- Six whole matches, against each level as each team, with reloads and Undo around the moment when the page answers. A separate model agreed with the places and counts on each of the player's turns, and plain minimax with all 120 of the page's steps. The totals, the book and the one star were right, and the page always answered within 2.5 s.
- All 100 knots, started from the form. Each is the knot in its picture, is 8 against 9, and starts within half a second.
- 749 dragged steps in 24 positions, legal and refused. The previews and refusals agreed with the model, and no name tag was under a mark or another tag.
- Sixty bursts of three fingers at random, long presses, a cancelled touch, a pinched page, and turning the phone during a drag. None left the floor stuck.
- Shortcuts with a dialog open or a modifier down, Enter held on each game button, double taps on "New game", "Next knot" and the form's buttons, and the form's number against its pictures.
- Leaving the page while it thinks and coming back, high contrast, and large text.

### Bug

**On a phone that's held sideways, Look back's step is off the screen while the slider is on it.**

- Input: in a window of 844×390, play TICKET.md's case 6 to its end. Scroll down just far enough to show the slider, and drag it to after turn 2 of the first leg.
- Right answer: Dev, the arrow and the gold ring at column 7, row 2 can be seen. The ticket is about seeing that step while dragging, "on a phone too". README.md says that "a phone has room for it and the floor", and that the page fits windows from 320 wide and 300 tall.
- What it did: it said "if Dev steps to the gold ring", but Dev, the arrow and the ring were all above the top of the window, with empty space below the floor. To see the step you have to let go and scroll up, which takes the slider off the screen.
- Smaller windows are worse. At 568×320 none of the floor shows, so all 40 of that match's steps are out of sight. A short upright phone has it too: at 375×553, Dev and the ring are again hidden.

These are the most rows of the floor's nine that show together with the whole slider:

| Window | One game | A match |
|-|-|-|
| 844×390 | 7 | 6 |
| 667×375 | 5 | 4 |
| 568×320 | 1 | 0 |
| 375×553 | 7 | 7 |
| 360×640, 390×664 and 1366×650 | 9 | 9 |

### For the owner to decide

- **Should a new game ask before it replaces an unfinished match?** README.md says that no other unfinished game is kept, and one slip is enough to lose it. At 390×844, "Join hands" opens exactly where "New game" was. At turn 19 of a second leg with no help, two taps 0.6 s apart on "New game" started knot 2. So did pressing Enter twice on it, even 0.15 s apart. The form doesn't say that a match will be lost, and neither Undo nor a reload brings it back.
- **Should Enter still take a hint after the mouse has twitched?** Start two friends on knot 1, rest the mouse on column 5, row 5, and press H. The page says "tap the gold ring or press Enter", for 6 to 8. Move the mouse one pixel and press Enter. Gus steps to the dot under the mouse, and it stays 8 to 9. The preview and its sentence do change first, but the heading still says "Hint: move Gus".
- **Should a phone allow for large text?** At 360×640, with the browser's text at 24px in place of 16px, Orange's card covers part of Blue's and runs off the right edge. The page is then 461 wide.
