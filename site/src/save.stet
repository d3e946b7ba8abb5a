// The player's work in the browser's storage, which other tabs may change at any time.
import storage
import ./play
import ./rules/farm { Field, SeasonField }
import ./rules/progress { Attempt, Loss, Progress }

live slot =
  storage.slot("progress", Progress {}, from_text: Progress.read, on.outside_change: catch_up())

pub live ribbons = @slot.value.ribbons

pub live first_unsolved =
  SeasonField.all.first_where(one => not @ribbons.has(Field.season(one).key()))

// What couldn't be read of the save, until a move replaces it with a sound one.
pub live loss: Loss? = if @slot.is_unreadable {
  :whole
} else if @slot.value.is_damaged {
  :part
} else {
  none
}

// What was saved for the open field when this tab last opened it or moved.
var seen = Attempt {}

// The try that's saved for a field, which this tab has then seen.
pub fn load(field: Field) -> Attempt {
  @seen = @slot.value.attempts.get(field.key()) else Attempt {}
  @seen
}

// Saves a try, and returns false instead if that would replace one that this tab hasn't seen.
pub fn record(field: Field, attempt: Attempt, is_solved: Bool) -> Bool {
  (key, before) = (field.key(), copy @seen)
  is_recorded = @slot.change(it => it.record(key, before, attempt, is_solved))
  if is_recorded { @seen = attempt }

  is_recorded
}

// Follows the moves that another tab has made on the open field.
fn catch_up() {
  if @slot.value.has_moved_on(play.field.key(), @seen) { play.open(play.field) }
}
