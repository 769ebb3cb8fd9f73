# Untangle Your Own Team

This is a game for a web browser, which you play against a friend at one screen or against the page. Twelve party guests hold hands in one tangled circle, and each pair of joined arms is blue or orange. Two teams take turns to move one guest a step, each trying to uncross its own arms and snarl the other's. After twenty turns, the team with fewer crossings wins.

## Start it, and play a turn

You need Stet and node 22.15 or later. Run this command in the project's folder, and then open http://127.0.0.1:8080.

    stet run

On a first visit you are Orange, and the page plays Blue at the level called Crafty.

1. Wait a few seconds for Crafty's step. The page says "Crafty moved Gus. Blue falls from 8 to 6, and Orange falls from 9 to 8."
2. Find Elsa, who has a yellow bun and stands at the upper right. Drag her two dots to the left. The score shows what the step would do before you let go.
3. Let go. The page says "You moved Elsa. Orange falls from 8 to 7, and Blue rises from 6 to 7."
4. Crafty answers. It's your turn again, and Blue has 4 crossings to your 6.

You can also tap a guest and then a ringed dot. With a keyboard, Tab to a guest, aim with the arrows and press Enter.

"Hint" puts a gold ring on a good step, and "Undo" takes your last step back. When a game is over, "Look back" shows what a hint would have said at each turn. "New game" offers 100 knots, three levels and matches. A match plays one knot twice with the teams swapped, and a book keeps your best match on each knot.

## Limits

- The page has been tried only in Chromium, and on no real phone. Stet's pages are experimental.
- Each tab counts its own help, which means hints and Undo. So a match may earn a star in spite of help in another tab.
- A browser that's killed may lose its last minute of steps and help, which can also let a match earn a star. It keeps the book, as a trial by hand showed.
- Very large text may overflow a phone.

## The rules

Within those limits, these must always hold:

1. Hands never let go, and no arm exceeds its reach.
2. A step is refused if it leaves anyone on another pair's arms, whether that's the guest who steps or a bystander.
3. Either team may move anyone but the guest who was just moved.
4. Crossings are counted exactly, from whole-number positions, and each counts once against each color in it. The team with fewer wins after twenty turns.
5. The opponent weighs both teams' crossings in every choice.
6. In a match, each player has each team once, from the same opening, and the winner has fewer crossings over both legs.
7. The book shows only results that were really played to the end, and a star only for a win with no help in either leg.
8. A best result never gets worse and a star is never lost, whatever is undone, replayed, reloaded or played in another tab.
9. Looking back shows the step that a hint would have given in that position, and never changes a step that was played or a count.
10. A tap on a hint's ring, whether on its line or inside it, takes the hint's step and no other.
11. Repeating a press of "New game", "Second leg" or "Next knot", however slowly, never loses an unfinished game or costs a star.
12. A reload never swaps a game for one that was started separately, however alike the two are.

SPEC.md leaves the rest open, and this is how it was settled.

### Playing a game

- The floor is 9 dots by 9, and an arm is 2½ dots long. A step is at most one arm, and partners stay within two.
- "On a pair's arms" means exactly on the line between two partners. Three pairs that meet at a point make three crossings.
- Each team has ten turns, with no passing, and equal counts are a draw. If nobody could step at all, the game would end there.
- Blue steps first. The last step is an advantage, so Orange starts with 9 crossings to Blue's 8, and is still the easier side.
- The page uses no chance in play, so the same steps on the same knot get the same answers. A hint is the step that Crafty would take.
- There is no Redo.

### Matches and the book

- Each leg is an ordinary game. "Your team" means the first leg's. Friends are Player 1, who is Blue first, and Player 2.
- A player's total is their crossings on the floor, plus their final count in the first leg once the second has begun. Equal totals are a dead heat.
- The first leg has no winner, and the page waits for "Second leg". After that, Undo never reaches into the first.
- "Next knot" starts another game or match, with the teams as this one began.
- For each level and knot, the book has your best match. Single games and friends' matches aren't entered. The best margin and the star may come from different matches.
- A match is entered when its last step is taken. Its ending says if it set a new best, as a first result always does, or earned a new star. It also says if the browser refused to save the result, which the book then goes without.

### Looking back

- The slider covers both legs of a match, with the totals as they stood.
- Every position but the last of a game or a leg shows a hint, whoever had the turn. Its guest has a gold glow, a name tag and an arrow to the ring.
- A sentence below the buttons names that guest, and says what the step would do to both counts. It says that the step was taken only if that guest went to that dot next.
- The step can't be taken, doesn't count as help, and is gone when play goes on.
- Between the legs of a match that can still earn a star, no step is shown, and the page says why. Those steps would be help for the second leg.

### Saves and tabs

Here a game also means a match.

- Each tab keeps its own game through a reload, help included. A new tab resumes whichever game was played last, and no other unfinished game is kept. All tabs share one book, which outlasts them.
- Two tabs have the same game only if one resumed it from the other, and a random id marks this. A reload brings in the steps and the help that the other tab has since added.
- A save from before there were ids gets one when it's opened, so two tabs that each kept such a save go on separately. A save from before there were matches is a single game.
- The page asks before it replaces an unfinished game that has a person's step in it, and says that it will be lost. A game whose only such steps were undone is replaced with no question.

### Controls and drawing

- A press is a tap until it has moved three tenths of a dot. Away from a hint's ring, a tap means the nearest dot.
- A preview shows what a tap there would do. Enter takes the previewed step, even if the mouse has moved it off the hint.
- A hint names its guest, and says how to take the step. A shortcut that's held down counts once.
- When the page asks about giving up a game, "Keep playing" has the focus, and Escape chooses it too. "Give it up" is on the other side from "Join hands".
- "Second leg" and "Next knot" have a place of their own, after the other buttons, which is empty during play.
- Guests lean away from arms that nearly touch them. A name tag hangs below its guest, or moves round them to be clear of crossings' marks and other tags. A mark may pass over it while people glide.
- The page fits any window from 320 wide and 300 tall. The slider keeps up with a drag, and stays put as the words change. While it shows, the whole floor stays in the window, and the rest scrolls beside or underneath it.

## What's proved

Stet proves these of the rules' own functions, for every input. They say nothing of what the screen shows or the browser stores.

- Hands never let go, no arm exceeds its reach, and nobody shares a dot or stands on another pair's arms. The knot allows every other step of up to one arm, and its reason for a refusal is true. (knot.stet)
- Crossings are exact, and each counts once against just the colors in it. (exactness.stet, score.stet)
- The teams alternate from Blue, nobody is moved twice running, and the team with fewer crossings wins after at most twenty turns. A step is played exactly when it's legal and it's the turn of whoever chose it. (game.stet, duel.stet)
- Undo goes back to a person's last turn in that leg, and rewinding gives the knots and scores as they were. (game.stet, legs.stet, duel.stet)
- In a match, each player has each team once from the same opening, and the lower total wins. (duel.stet)
- Only a finished match against the page makes an entry for the book. It has the true margin, and a star exactly when you won with no help on record. Undo records help. (book_entry.stet, duel.stet)
- A knot's result is the best of its entries, so adding more never makes it worse or loses a star. (book.stet)
- Looking back gives a legal hint for each unfinished position, except between the legs of a match that can still earn a star. It counts as taken exactly when it was played next. (looking_back.stet)
- A game or a match comes back the same from its saved text, and a damaged one is played up to its first illegal step. (record.stet)
- The game that a tab resumes loses none of its saved steps or help, and gains none from a save with another id. (resuming.stet)
- The opponent chooses a legal step, and no other that it noticed is sure of a larger lead, which is its rival's crossings less its own. Playful notices every fifth step and doesn't look ahead. Crafty and Ruthless notice them all, and look one and two turns ahead. (opponent.stet)
- The rules never panic, and replaying a save and choosing a step always end. (duel.stet, record.stet, opponent.stet)

It also proves these of the page.

- No button or key starts another game without a yes, or a check that a game is finished or has no person's step in it. (app.stet)
- Entering a match in the book removes nothing from storage. (shelf.stet)
- The page's own code never overflows, reads out of range or breaks a rule's `require`. (app.stet)

Those three rest on Stet's experimental model of a page, and leave out the insides of Stet's widgets, storage and worker. No proof covers running out of memory.

## What's only tested

Tests check these on examples, and nothing proves them.

- **The page follows the rules.** That covers what's drawn and said, which step a tap, a drag or a key means, which rule each button calls, and when and at what level the page takes its turn. model.tests plays two whole games and a match on the page against a separate, plain model of the rules.
- **Hints** are Crafty's choice and count as help. The Hint button gives the step that looking back shows, and a tap anywhere on the ring takes it.
- **Looking back** leaves the game and its save alone, and its step can't be taken.
- **Saving** happens after each change, each game gets an id of its own, and older saves open. Every finished match against the page reaches the book, even if two tabs finish at once.
- **The question** about giving up concerns the game on the floor, and is asked in no other case. No repeated press answers yes to it, or asks for a hint after "Second leg" or "Next knot".
- **The 100 knots** all differ, start at 8 against 9, match their pictures, and are the ones that earlier builds tied.
- **The layout** fits, the slider and the buttons stay put, and name tags are clear of marks, in samples of windows and games.
- **Only a guest who may be moved is ever in hand.** This is checked after every event in the page's tests.
- **The opponent** takes a known one of two equally good steps. It takes the same step if its worker is missing, broken or silent for five seconds.

Decorations, such as faces and confetti, were only looked at, and speed was only measured by hand.

## Working on it

Run `stet run --watch` to see each edit in the open page. Run `stet prove` to check the proofs, and `stet test --scripts` to run the tests, which need Chromium and Python. Run `stet release` to write the finished site to site/dist.

The code is in site/src. A file's styles and tests are beside it under the same name, and the page's layout is in site/style.css.

| Part | Files |
|-|-|
| The rules of a game | floor, knot, score, game, opening, search, opponent |
| Matches, saves and the book, as plain functions | setup, legs, duel, stage, looking_back, record, resuming, book, book_entry |
| Definitions and lemmas for the proofs | exactness, minimax |
| The page's state | session, saves, shelf, shown, thinking, hand, motion |
| Drawing the floor | board, figures, guides, labels, finale, pose, point, cast |
| Everything around it | app, scoreboard, prompts, caller, words, controls, timeline, lobby, gallery, listed, rules_sheet |

Tests that span several files are named for their subject, such as tabs.tests. Their helpers are in playing.tests and samples.tests.

A save holds only a knot's number and the steps, so a change to the knots that opening.stet ties would spoil saved games and the book. listed.stet lists them separately, and opening.tests fails if one changes.

The page uses Stet's look, icons, dialogs and shortcuts. It leaves out these parts, which might have fitted:

- It doesn't use extra/undo, because a game already holds its turns, and so Undo still works after a reload.
- It has no toasts, because a refusal is explained while the step is being aimed, and changes with every dot.
- It has no tooltips, because every button has words, and name tags have to follow people across the drawing.
- It doesn't use widgets/list_keys, because the form's pictures are radio buttons, which have their own arrow keys.
- It doesn't use extra/zoomable, because the floor fits a phone, and a drag there has to move a person.
- The book isn't a `storage.slot`, because two tabs that saved it at once could lose a result. Nor is it `storage.records`, which loads too late for an ending to know the book at once.
