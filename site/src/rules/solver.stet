// Searches for the orders of strips that a set of clues leaves open.
import ./clues { Answer, Clues }
import ./grid
import ./plot { Edge, Pass, Plot }

// Why a pass can't be the next one, however the smudges are filled in.
pub type Objection =
  | rain      // The storm would catch what the pass leaves standing.
  | weight    // The strip can't weigh what the ticket says.
  | too_soon  // The field would be bare with tickets to spare.
  | too_late  // The tickets would run out with crop still standing.
  | dead_end  // The player has shown that it leads nowhere. Only a Game raises this one.

pub fn objection(clues: Clues, turn: Int, pass: Pass) -> Objection? {
  require 0 <= turn < clues.loads.size

  rest = pass.rest()
  is_last = turn + 1 == clues.loads.size
  if clues.storm.catches(rest, turn + 1) { return :rain }
  if clues.loads[turn] is some(load) and not clues.printed.could_weigh(pass.strip().cells(), load) {
    return :weight
  }

  if rest.is_empty() and not is_last { return :too_soon }
  if is_last and not rest.is_empty() { return :too_late }

  none
}

// The passes that could come next, if no later ticket is looked at.
pub fn options(clues: Clues, turn: Int, standing: Plot) -> List<Pass> {
  require turn >= 0
  claim every pass: Pass {
    result.has(pass)
      == (turn < clues.loads.size
        and pass.standing == standing
        and pass.is_proper()
        and objection(clues, turn, pass) is none)
  }

  if turn >= clues.loads.size { return [] }
  Edge.all
    .map(edge => Pass { standing, edge })
    .filter(pass => pass.is_proper() and objection(clues, turn, pass) is none)
}

// A pass of a correct answer is always one of the options.
pub proof fn allows_true_pass(clues: Clues, answer: Answer, turn: Int) {
  require clues.accept(answer) and 0 <= turn < answer.passes.size
  claim options(clues, turn, clues.field.after(answer.passes, turn)).has(answer.passes[turn])
  claim objection(clues, turn, answer.passes[turn]) is none

  spec cells = answer.passes[turn].strip().cells()
  prove every cell in cells { clues.field.has(cell) } by {
    plot.cuts_once(clues.field, answer.passes, turn, cell)
  }

  grid.allows_true_weight(clues.printed, answer.yields, cells)
}

// Whether this is a correct answer that leaves just `standing` after `turn` passes.
spec fn leads_to(clues: Clues, answer: Answer, turn: Int, standing: Plot) -> Bool {
  clues.accept(answer)
    and 0 <= turn <= answer.passes.size
    and clues.field.after(answer.passes, turn) == standing
}

// Whether these passes clear what's standing with the tickets from `turn` on, and none is refused.
pub spec fn is_way_on(clues: Clues, turn: Int, standing: Plot, passes: [Pass]) -> Bool {
  turn >= 0
    and turn + passes.size == clues.loads.size
    and standing.is_shaved_by(passes)
    and standing.after(passes, passes.size).is_empty()
    and every step, pass in passes {
      objection(clues, turn + step, pass) returns _ and objection(clues, turn + step, pass) is none
    }
}

// One way to cut what's standing with the tickets from `turn` on, if there is any.
pub fn finish(clues: Clues, turn: Int, standing: Plot) -> List<Pass>? {
  require turn >= 0

  // The search never misses a correct answer.
  claim if result is none {
    every answer: Answer { not leads_to(clues, answer, turn, standing) }
  }

  claim if turn <= clues.loads.size and result is some(passes) {
    is_way_on(clues, turn, standing, passes)
  }

  if turn >= clues.loads.size {
    return if standing.is_empty() { [] } else { none }
  }

  for pass in options(clues, turn, standing) {
    if finish(clues, turn + 1, pass.rest()) is some(later) { return [pass] + later }
  }

  prove every answer: Answer { not leads_to(clues, answer, turn, standing) } by {
    if leads_to(clues, answer, turn, standing) { allows_true_pass(clues, answer, turn) }
  }

  none
}

// A way to finish that takes another edge in place of `taken`, and that no later clue rules out.
pub fn rival(clues: Clues, turn: Int, taken: Pass) -> List<Pass>? {
  require 0 <= turn < clues.loads.size
  claim if result is none { is_forced(clues, turn, taken) }
  claim if result is some(passes) {
    is_way_on(clues, turn, taken.standing, passes) and passes[0] != taken
  }

  for pass in options(clues, turn, taken.standing) {
    if pass != taken and finish(clues, turn + 1, pass.rest()) is some(later) {
      return [pass] + later
    }
  }

  prove every answer: Answer {
    if leads_to(clues, answer, turn, taken.standing) { answer.passes[turn] == taken }
  } by {
    if leads_to(clues, answer, turn, taken.standing) { allows_true_pass(clues, answer, turn) }
  }

  none
}

// Whether every correct answer that gets as far as this pass goes on by taking it.
pub spec fn is_forced(clues: Clues, turn: Int, taken: Pass) -> Bool {
  every answer: Answer {
    if leads_to(clues, answer, turn, taken.standing) { answer.passes.get(turn) == taken }
  }
}

// If none of an answer's passes has a rival, every correct answer has the same passes.
pub proof fn forced_passes_agree(clues: Clues, known: Answer, other: Answer, count: Int) {
  require clues.accept(known) and clues.accept(other) and 0 <= count <= known.passes.size
  require every turn, pass in known.passes { is_forced(clues, turn, pass) }
  claim every turn in 0..count { other.passes[turn] == known.passes[turn] }

  if count > 0 { forced_passes_agree(clues, known, other, count - 1) }
}
