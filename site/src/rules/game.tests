import ./samples { answer_of, clues_of }

const smudge = Cell { row: 0, column: 2 }
const route: List<Edge> = [:east, :west, :north, :west]

fn sample() -> Game {
  clues = clues_of("12? 456", [9, none, 2, 5], pace: 2)
  Game(Puzzle.of(clues, answer_of("123 456", route)) else panic("it has one answer"))
}

type Slip = refused_strip | wrong_digit | take_back | hint

// The ribbon for making these slips after the first strip, and then finishing the field.
fn ribbon_after(slips: [Slip]) -> Ribbon {
  var game = sample()
  for slip in slips {
    if game.board.passes.is_empty() { expect game.cut(:east) is none }
    match slip {
      :refused_strip => expect game.cut(:north) == :rain
      :wrong_digit => game.pencil(smudge, 4)
      :take_back => expect game.rewind(0)
      :hint => expect game.take_hint() is not none
    }
  }

  for edge in route[game.board.passes.size..] { expect game.cut(edge) is none }
  game.pencil(smudge, 3)
  expect game.board.is_solved()
  game.ribbon
}

test ribbon_after {
  []                             => :gold
  [:refused_strip, :wrong_digit] => :gold
  [:take_back]                   => :silver
  [:take_back, :take_back]       => :silver
  [:hint]                        => :bronze
  [:take_back, :hint]            => :bronze
  [:hint, :take_back]            => :bronze
}

test "taking back nothing costs nothing" {
  var game = sample()
  expect not game.rewind(each(-1, 0, 1)) and game.ribbon == :gold
}

test "playing again doesn't win back the gold in the middle of a field" {
  var game = sample()
  expect game.take_hint() is not none
  game.play_again()
  expect game.ribbon == :bronze and game.board.passes.size == 1
}
