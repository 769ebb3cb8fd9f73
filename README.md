# Untangle Your Own Team

Twelve party guests hold hands in one tangled ring, and each pair of joined arms is blue or orange. Two teams take turns to move one guest a step. After twenty turns, the team with fewer crossings wins.

Drag someone, or tap them and then a ringed dot. With a keyboard, Tab to someone, aim with the arrows and press Enter. The score shows what a step would do before you take it. There are 100 knots, to play against a friend or against the page at three levels. You can ask for a hint, undo a step, and look back over a finished game to see what a hint would have said at each turn. A match plays one knot twice, with the teams swapped, and a book keeps your best match on each knot.

    stet run --watch    # serves the page
    stet test --scripts # needs Chromium and Python
    stet prove
    stet release        # writes the site to site/dist

It's written in Stet, whose pages are experimental. It has been tried only in Chromium.

## Limits

- Help in another tab can be missed, so a match may earn a star in spite of it.
- So can help that's given just before the browser is killed.
- Very large text may overflow a phone.

## The rules

These must always hold:

1. In a match, each player has each team once, from the same opening, and the winner has fewer crossings over both legs.
2. The book shows only results that were really played to the end, and a star only for a win without help.
3. A best result never gets worse and a star is never lost, whatever is undone, replayed, reloaded or played in another tab.
4. The step that's shown while looking back is the one that a hint would have given in that position.
5. Looking back never changes a step that was played, or a count.
6. A tap on a hint's ring takes the hint's step, and no other.
7. Repeating a press of "New game", "Second leg" or "Next knot" never loses an unfinished game or costs a star.
8. A reload never swaps a game for one that was started separately.

SPEC.md leaves the details below open, and this is how they were settled.

### A game

- The floor is 9 dots by 9, and an arm is 2½ dots long. "Within arm's reach" is kept in both its senses: a step is at most one arm, and partners stay within two.
- Either team may move anyone but the person who was just moved. There's no passing.
- A step is refused if it leaves anyone on another pair's arms, whether that's the person who steps or a bystander. "On" means exactly on the line between two partners. People are drawn leaning away from a near miss.
- A crossing counts once against each color in it. So blue on blue is one against Blue, and blue on orange is one against each. Three pairs that meet at a point make three crossings.
- Twenty turns are ten each, and equal counts are a draw. If nobody could step at all, the game or the leg would end there.
- Blue steps first. The last step is a real advantage, so Orange starts one behind, with 9 crossings to Blue's 8. Orange is still the easier side.
- The page uses no chance in play, so the same steps on the same knot get the same answers.
- A press is a tap until it has moved three tenths of a dot. A shortcut that's held down counts once.
- Each tab keeps its own game through a reload, which also brings in any steps that another tab has since added to that game. A new tab resumes whichever game was played last. No other unfinished game is kept, and there's no Redo.
- Two tabs have the same game only if one resumed it from the other, and never because the choices and steps are alike. Each game is given a random id for this. A save from before there were ids gets one when it's opened, so two tabs that each kept such a save go on separately.
- Before another game replaces one that's unfinished and has a person's step in it, the page asks, and says that it will be lost. A step that was undone doesn't count. "Keep playing", or Escape, goes back to the game. That button has the focus, and "Give it up" is on the other side from "Join hands", so no repeated key or tap reaches it.
- A hint names the guest, and says how to take the step. A tap on its ring's line or inside it means the ringed dot, and any other tap means the nearest dot. A preview shows what a tap there would do.
- Enter takes the step that's being previewed, even if the mouse has moved it off the hint.
- A name tag hangs below its guest, or moves round them to be clear of the crossings' marks and other tags. A mark may pass over it while people glide.
- A browser that's killed may lose its last minute of steps.

### A match

- A match is two legs, each an ordinary game from the same opening. The players swap teams for the second, and "Your team" means the first leg's. Friends are Player 1, who is Blue first, and Player 2.
- A player's total is their team's crossings on the floor, plus, in the second leg, their first team's final count. The lower total wins, and equal totals are a dead heat.
- The first leg has no winner, and the page waits for "Second leg". After that, Undo never reaches into the first.
- "Second leg" and "Next knot" have a place of their own, after the other buttons, which is empty during play. So a second tap there does nothing, however slow.
- Look back covers both legs of a finished match, with the totals as they stood. "Next knot" starts another match, with the teams as this one began.
- Reloads and tabs treat a match as they do a game. A first visit, and anything saved before there were matches, is one game.

### Looking back

- Each position shows the step that a hint would have given there, whoever had the turn. Its dot is ringed in gold, and its guest has a gold glow, a name tag and an arrow to the ring. The last position of a game or a leg shows none.
- A second sentence, below the buttons, names the guest, and says what the step would do to both counts. It says that the step was taken only if that guest went to that dot next.
- The step is only to look at. It can't be taken, it doesn't count as help, and it's gone when play goes on.
- Between the legs of a match that can still earn a star, no step is shown, and the page says why. That's a match against the page with no hint or Undo so far. Its second leg has the same opening, so those steps would be help.
- The slider keeps up with a drag, and stays put as the words change. While it shows, the whole floor stays in the window as the page scrolls, in any window from 320 wide and 300 tall. Where there's no room beside the floor, the words, the slider and the chart scroll underneath it.

### The book

- For each level and knot, the book has your best finished match. Single games and friends' matches aren't entered. All tabs share one book, which outlasts them, and a browser that's killed. If the browser refuses to save a result, the ending says so, and the book goes without it.
- A match is entered when its last step is taken. Its ending says if it set a new best, as a first result always does, or earned a star that the knot didn't have.
- A star is for a match won with no hint given and no step undone, in either leg. The best margin and the star may come from different matches.
- Help is saved with the match, so a reload or a new tab remembers it. Two tabs that have one match open each count their own help, until a reload brings in the other's steps and its help with them.

## What's proved

These proofs are about the rules. What joins the rules to the screen is only tested: which step a tap, a drag or a key means, whose step it's offered as, what's drawn and said, and writing to and reading from the browser's storage. REVIEWS.md lists the bugs that were found there, which have since been fixed.

- **Hands never let go, and no arm exceeds its reach.** In every knot, nobody shares a dot or stands on another pair's arms. (knot.stet)
- **The knot refuses a step exactly when** it stands still, goes further than an arm or would break those rules. The reason that it gives is true. A step moves nobody else. (knot.stet)
- **Crossings are exact.** The whole-number tests for "crosses" and "is on" agree with their definitions in fractions, and two pairs whose arms meet between their ends always count as crossed. Each crossing is listed once, and counts against just the colors in it. The colors alternate round the ring. (exactness.stet, score.stet)
- **Blue begins, the teams alternate, and nobody is moved twice running.** Any other step that the knot allows can be taken. A game has at most twenty turns, and ends exactly when no step is allowed. The winner is the team with fewer crossings. (game.stet)
- **A game's history is true.** Each turn was legal, and led to the next. Rewinding gives the turns and the knot as they were, and the scores that are given to the chart are those knots' scores. (game.stet)
- **A step is played exactly when it's legal and it's the turn of whoever chose it,** a person or the page. Any other leaves the game as it was. (duel.stet)
- **Undo goes back to a person's last turn,** never takes back more than two steps, and leaves the first leg alone once the second has begun. (duel.stet)
- **In a match, each player has each team once, from the same opening.** The second leg can begin exactly when the first is over, and the page then plays the team that you had. (duel.stet)
- **A match's winner has fewer crossings over both legs,** and there's no outcome until both are over. A total is the crossings on the floor, plus the player's final count in the first leg. (duel.stet)
- **Looking back gives the leg and the steps as they stood, and the hint for that position.** The hint is legal there, and counts as taken exactly when it was played next. That the Hint button gives the same step, and that moving the slider leaves the game and its save alone, is only tested. (duel.stet)
- **Once play has stopped, every position has a hint to look back at,** except the last of a game or a leg. But there are none between the legs of a match that can still earn a star. (duel.stet)
- **Only a finished match against the page makes an entry for the book,** with its own level, knot and margin. That every such match is then entered is only tested. (duel.stet, session.stet)
- **An entry has a star exactly when you won and the match has no help on record.** Undo always records help, and later steps and the second leg keep it. That a hint records it is only tested. Help in another tab, or just before the browser is killed, can be missed. (duel.stet)
- **A knot's result is the best of its entries at that level.** It has a star if any of them does, and "Won … of 100" counts the knots with a win. Adding entries never makes a result worse or loses a star, and entering a match removes nothing from storage. A best or a star counts as new exactly when the knot had none as good. (book.stet, shelf.stet)
- **A game or a match comes back the same from its saved text,** with the same id, players, legs and help. A save with an illegal step is played up to that step. That a later build ties the same knots is only tested. (record.stet, duel.stet)
- **A reload loses none of the steps or help that this tab saved,** and keeps its knot and players, whatever another tab has saved. It adds steps or help just when the last save has the same id and carries on from this tab's, and a game keeps its id through steps, Undo and the second leg. That each game is given an id of its own is only tested. (record.stet, duel.stet)
- **No button or key starts another game without a check or a yes.** The check passes exactly when a game is finished or has no person's step in it. It's only tested that the game checked is the one on the floor, that the page asks in no other case, and that a repeated press can't answer yes. (duel.stet, app.stet)
- **The next knot is one higher, or 1 after 100,** with the same players and the same kind of game. (record.stet)
- **The opponent weighs both teams' crossings in every choice.** Its lead is its rival's crossings less its own. It always chooses a legal step, and no other that it noticed is sure of a larger lead, as far ahead as it looks. Playful notices every fifth legal step, and doesn't look ahead. Crafty and Ruthless notice them all, and look one and two turns ahead, but never past the last. That a hint is Crafty's choice is only tested. (minimax.stet, search.stet, opponent.stet)
- **The rules, the openings and the search never panic.** Replaying a saved game and choosing a step always end, though no proof says how soon. (duel.stet, record.stet, opponent.stet)
- **The page's own code never overflows, reads out of range or breaks a rule's `require`.** That leaves out the insides of Stet's widgets, storage and worker, and rests on Stet's experimental model of vars and views. (app.stet)

No proof covers running out of memory.

## What's only tested

- Where everyone stands in each of the 100 knots, and that they all differ, start at 8 against 9 and pass the shuffle's own measure of being easy to read.
- That the form's pictures are of the knots that are played. They're drawn from a list, which is compared with all 100.
- That tabs share the book, even if two matches end at once.
- That a tap anywhere on a hint's ring takes its step, by mouse or finger, in every position of two games.
- That no button comes where "Second leg" or "Next knot" was, in seven shapes of window.
- That looking back leaves the game and its counts alone, and that its step can't be taken.
- That the slider stays put, in four shapes of window and under a finger, and that the whole floor shows with it, in 48 windows.
- That name tags are clear of marks and of each other, in one game on the page and ten that are snarled on purpose.
- Which of two equally good steps the opponent takes.
- That only someone who may be moved is ever in hand, so a step that's previewed is never ignored. This is a `tested claim`, which is checked after every event in the page's tests.
- That the page takes the same step if its worker is missing, broken or silent for five seconds. (test/worker.py)
- The rest of what the page does: the drawing, the figures and sentences, the chart, dragging, touch and keys, when the page takes its turn and at what level, hints, which rule each button calls, when it saves, and fitting windows from 320 wide and 300 tall. model.tests plays two whole games and a match on the page against a separate, plain model of the rules.

The decorations, such as faces, confetti and the shading of a step's reach, were only looked at. That the book outlasts a killed browser was tried by hand. So was the form's speed: it opens in about 0.1 s, or 0.2 s with 9,300 entries. Over six matches, a notch of the slider took about 11 ms of script, search included, and at most 21 ms. No real phone was tried.

## The code

It's all in site/src, apart from one script in test/.

| Part | Files |
|-|-|
| The rules, with no vars or views | floor, knot, score, game, opening, record, duel, book, search, opponent |
| The openings, written out for their pictures | listed |
| Definitions and lemmas for the proofs | exactness, minimax |
| The page's state | session, shelf, hand, motion |
| Drawing the floor | board, figures, guides, finale, pose, point, cast |
| Everything around it | app, scoreboard, caller, words, timeline, controls, lobby, gallery, rules_sheet |

A saved game is a knot's number and a list of steps for each leg, so a change to the knots that opening.stet ties would spoil saved games and the book. listed.stet lists them all, and opening.tests fails if one changes.

The page uses Stet's look, icons, dialogs and shortcuts. It leaves out these parts, which might have fitted:

- extra/undo, because a game already holds its turns, and so Undo still works after a reload.
- Toasts, because a refusal is explained while the step is being aimed, and changes with every dot.
- Tooltips, because every button has words, and name tags have to follow people across the drawing.
- widgets/list_keys, because the form's pictures are radio buttons, which have their own arrow keys.
- `storage.slot` for the book, because two tabs that saved it at once could lose a result, and `storage.records`, because it loads after the page does, and an ending has to know the book at once.
- extra/zoomable, because the floor fits a phone, and a drag there has to move a person.
