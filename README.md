# Untangle Your Own Team

Twelve party guests hold hands in one tangled ring, and each pair of joined arms is blue or orange. Two teams take turns to move one guest a step. After twenty turns, the team with fewer crossings wins.

Drag someone, or tap them and then a ringed dot. With a keyboard, Tab to someone, aim with the arrows and press Enter. The score shows what a step would do before you take it. There are 100 knots, to play against a friend or against the page at three levels. You can ask for a hint, undo a step, and look back over a finished game.

    stet run --watch    # serves the page
    stet test           # some of the tests need Chromium
    stet prove
    stet release        # writes the site to site/dist

It's written in Stet, whose pages are experimental. It has been tried only in Chromium.

## The rules

SPEC.md leaves these details open, and this is how they were settled.

- The floor is 9 dots by 9, and an arm is 2½ dots long. "Within arm's reach" is kept in both its senses: a step is at most one arm, and partners stay within two.
- Either team may move anyone but the person who was just moved. There's no passing.
- A step is refused if it leaves anyone on another pair's arms, whether that's the person who steps or a bystander. "On" means exactly on the line between two partners. People are drawn leaning away from a near miss.
- A crossing counts once against each color in it. So blue on blue is one against Blue, and blue on orange is one against each. Three pairs that meet at a point make three crossings.
- Twenty turns are ten each, and equal counts are a draw. If nobody could step at all, the game would end there.
- Blue steps first. The last step is a real advantage, so Orange starts one behind, with 9 crossings to Blue's 8. Orange is still the easier side.
- The page uses no chance, so the same steps on the same knot get the same answers.
- Each tab plays its own game. A reload resumes whichever was saved last.

## What's proved

- **Hands never let go, and no arm exceeds its reach.** In every knot, nobody shares a dot or stands on another pair's arms. (knot.stet)
- **The knot refuses a step exactly when** it stands still, goes further than an arm or would break those rules. A step moves nobody else. (knot.stet)
- **Crossings are exact.** The whole-number tests for "crosses" and "is on" agree with their definitions in fractions. Each crossing is listed once, and counts against just the colors in it. (exactness.stet, score.stet)
- **The teams alternate, and nobody is moved twice running.** A game has at most twenty turns, and ends exactly when no step is allowed. The winner is the team with fewer crossings. (game.stet)
- **The opponent weighs both teams' crossings in every choice.** While the game goes on, its answer is a legal step. No step that it noticed is sure of a larger lead, as far ahead as it looks, where a lead is its rival's crossings less its own. Crafty and Ruthless notice every legal step, and Playful only some. (minimax.stet, search.stet, opponent.stet)

The claims are about calls that return. It isn't proved that the code never panics.

## What's only tested

- That all 100 knots start at 8 against 9 and are easy to read.
- Which reason a refusal gives.
- All of the page: the drawing, the figures and sentences, the chart, dragging, touch and keys, when the page takes its turn, hints, undo, looking back, saving, and fitting the window.

The decorations, such as faces, confetti and the shading of a step's reach, were only looked at.

## The code

It's all in site/src.

| Part | Files |
|-|-|
| The rules, with no vars or views | floor, knot, score, game, opening, record, search, opponent |
| Definitions and lemmas for the proofs | exactness, minimax |
| The page's state | session, hand, motion |
| Drawing the floor | board, figures, guides, finale, pose, point, cast |
| Everything around it | app, scoreboard, caller, words, timeline, controls, lobby, rules_sheet |

A saved game is a knot's number and a list of steps, so a change to opening.stet spoils saved games.

The page uses Stet's look, icons, dialogs and shortcuts. It leaves out these parts, which might have fitted:

- extra/undo, because a game already holds its turns, and so Undo still works after a reload.
- Toasts, because a refusal is explained while the step is being aimed, and changes with every dot.
- Tooltips, because every button has words, and name tags have to follow people across the drawing.
- extra/zoomable, because the floor fits a phone, and a drag there has to move a person.
