import json
import ./farm { Field, SeasonField }
import ./plot { Plot }
import ./samples { answer_of, sample_answer, sample_clues, smudge }

fn sample() -> Game {
  answer = answer_of("123 456", sample_answer)
  Game(Puzzle.of(sample_clues(), answer) else panic("it has one answer"))
}

type Slip = refused_strip | wrong_digit | take_back | hint

// The ribbon for making these slips after the first strip, and then finishing the field.
fn ribbon_after(slips: [Slip]) -> Ribbon {
  var game = sample()
  for slip in slips {
    if game.board.passes.is_empty() { expect game.cut(:east) is none }
    match slip {
      :refused_strip => expect game.cut(:north) == :rain
      :wrong_digit => game.pencil(smudge, 4)
      :take_back => expect game.rewind(0)
      :hint => expect game.take_hint() is not none
    }
  }

  for edge in sample_answer[game.board.passes.size..] { expect game.cut(edge) is none }
  game.pencil(smudge, 3)
  expect game.board.is_solved()
  game.ribbon
}

test ribbon_after {
  []                             => :gold
  [:refused_strip, :wrong_digit] => :gold
  [:take_back]                   => :silver
  [:take_back, :take_back]       => :silver
  [:hint]                        => :bronze
  [:take_back, :hint]            => :bronze
  [:hint, :take_back]            => :bronze
}

test "taking back nothing costs nothing" {
  var game = sample()
  expect not game.rewind(each(-1, 0, 1)) and game.ribbon == :gold
}

test "playing again doesn't win back the gold in the middle of a field" {
  var game = sample()
  expect game.take_hint() is not none
  game.play_again()
  expect game.ribbon == :bronze and game.board.passes.size == 1
}

type Index = Int where 0 <= it < 8
type Move = cut(Edge) | pencil(smudge: Index, Yield?) | rewind(Index) | hint

fn played(field: Field, moves: [Move]) -> Game {
  var game = Game(field.puzzle())
  smudges = game.board.clues.smudges()
  for move in moves {
    match move {
      :cut(edge) => if not game.board.is_cleared() { _ = game.cut(edge) }
      :pencil(index, amount) => if smudges.get(index) is some(cell) { game.pencil(cell, amount) }
      :rewind(count) => _ = game.rewind(count)
      :hint => _ = game.take_hint()
    }
  }

  game
}

// The claims say this too, but not that a hint never panics.
fn expect_hints_to_finish(take game: Game) {
  most = 1 + game.board.clues.loads.size + game.board.clues.smudges().size
  for _ in 0..most { _ = game.take_hint() }
  expect game.board.is_solved() and game.take_hint() is none
}

test "hints finish any field after any moves" (field: Field, moves: List<Move>) {
  expect_hints_to_finish(played(field, moves))
}

// Each position that can be reached from this one, with a digit on the smudges that have been cut.
fn positions_from(game: Game) -> List<Game> {
  var found: List<Game> = [game]
  if game.board.is_cleared() { return found }
  for edge in Edge.all {
    var next = copy game
    if game.board.standing().usual_name(edge) != edge or next.cut(edge) is not none { continue }
    for cell in next.board.unsettled_smudges() { next.pencil(cell, 5) }
    found.append(positions_from(next))
  }

  found
}

test "hints finish the season's fields from every step of every false trail" {
  for game in positions_from(Game(Field.season(SeasonField.all[each(0..12)]).puzzle())) {
    expect_hints_to_finish(game)
  }
}

test "a hint undoes a wrong turn first, then restores a cut smudge, and then cuts" {
  var game = sample()
  expect game.cut(:north) is none and game.cut(:west) is none
  game.pencil(smudge, 4)
  expect List.filled_by(4, _ => game.take_hint())
    == [:rewind(0), :cut(:east), :pencil(smudge, 3), :cut(:west)]
}

test "a hint keeps the right strips that came before a wrong turn" {
  // The third field's answer begins west, north and west, and its second weight is washed out.
  var game = Game(Field.season(:squall).puzzle())
  expect game.cut(:west) is none and game.cut(:south) is none
  expect game.take_hint() == :rewind(1) and game.board.passes.size == 1
}

test "any game comes back from its saved text" (field: Field, moves: List<Move>) {
  game = played(field, moves)
  saved = json.decode<Attempt>(json.encode(game.attempt()))
  expect Game(field.puzzle(), attempt: saved) == game
}

test "a strip into a known dead end is refused at no cost, until the field is played again" {
  var game = sample()
  expect game.cut(:north) is none and game.cut(:west) is none and game.rewind(0)
  before = copy game
  expect game.cut(:north) == :dead_end and game == before
  for edge in sample_answer { expect game.cut(edge) is none }
  game.pencil(smudge, 3)
  game.play_again()
  expect game == sample()
}

test "a save that lists no patches has reached those along its strips" {
  var game = sample()
  expect game.cut(:north) is none and game.cut(:west) is none
  expect Game(game.puzzle, attempt: Attempt { edges: ["north", "west"], pencil: [0] }) == game
}

test "a save that's been edited to rule out every patch still lets the answer be cut" {
  var listed: List<List<Int>> = [[], [1, 2], [Int.min_value(), 0, Int.max_value(), 3]]
  for code in 0..256 {
    listed.push([code % 4, code / 4 % 4, code / 16 % 4, code / 64])
  }

  var game = Game(sample().puzzle, attempt: Attempt { reached: listed, hinted: listed })
  for edge in sample_answer {
    expect game.cut(edge) is none and game.dead_ends().fork(game.board) is none
  }
}

test "an edited save can't mark a ticket and leave the next one unmarked" {
  // On the fourth field, these strips leave A1–D3 and A1–C3, and the second has a way on.
  edited = Attempt { edges: ["south", "east"], hinted: [[0, 0, 3, 4]] }
  game = Game(Field.season(:thumb).puzzle(), attempt: edited)
  expect game.board.passes.size == 2 and game.dead_ends().patches.is_empty()
}

test "a hint that undoes a wrong turn makes a dead end of that strip's patch, and of no other" {
  // On the sixth field, both of these strips leave a way on.
  var game = Game(Field.season(:mill).puzzle())
  expect game.cut(:west) is none and game.cut(:north) is none
  expect game.take_hint() == :rewind(0)
  expect game.dead_ends().patches == Set.of([Plot { top: 0, left: 1, bottom: 5, right: 5 }])
  expect game.cut(:west) == :dead_end
}
