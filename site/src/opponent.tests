import ./samples { play_out, square }
import ./score { score_of }

test "Crafty beats Playful over a game on each side" {
  number = each(1..=4)
  as_blue = score_of(play_out(number, :crafty, :playful).knot).lead(:blue)
  as_orange = score_of(play_out(number, :playful, :crafty).knot).lead(:orange)
  expect as_blue + as_orange > 0
}

test "on the last turn, Ruthless takes the largest lead and fears no answer" {
  game = play_out(each(1..=5), :playful, :playful).rewound(19)
  chosen = choose(game, :ruthless) else panic("a turn is left")
  leads =
    open_steps(game.knot, game.resting()).map(step => score_of(game.knot.after(step)).lead(:orange))
  expect leads.max() == score_of(game.knot.after(chosen)).lead(:orange)
}

test "Playful notices one step in five, and the others notice them all" {
  game = Game(square())
  all = open_steps(square(), none)
  expect noticed(game, :playful) == all.chunks(5).map(five => five[0])
  expect noticed(game, :crafty) == all and noticed(game, :ruthless) == all
}
