// The player's work in the browser's storage, which other tabs may change at any time.
import storage
import ./play
import ./rules/farm { Field, SeasonField }
import ./rules/mending { Loss, Reading }
import ./rules/progress { Attempt }

live slot = storage.slot(
  "progress",
  Reading {},
  from_text: Reading.of,
  to_text: Reading.to_text,
  on.outside_change: catch_up(),
)

pub live ribbons = @slot.value.progress.ribbons

pub live first_unsolved =
  SeasonField.all.first_where(one => not @ribbons.has(Field.season(one).key()))

// What couldn't be read of the save, until a move replaces it with a sound one.
pub live loss: Loss? = if @slot.is_unreadable {
  :whole
} else if @slot.value.is_damaged {
  :part
} else {
  none
}

// What was saved for the open field when this tab last opened it or moved.
var seen = Attempt {}

// The try that's saved for a field, which this tab has then seen.
pub fn load(field: Field) -> Attempt {
  @seen = @slot.value.progress.attempts.get(field.key()) else Attempt {}
  @seen
}

// Saves a try, and returns false instead if that would replace one that this tab hasn't seen.
pub fn record(field: Field, attempt: Attempt, is_solved: Bool) -> Bool {
  (key, before) = (field.key(), copy @seen)
  is_recorded = @slot.change(it => {
    if not it.progress.record(key, before, attempt, is_solved) { return false }

    // The text that's written now is sound, but the slot won't read it again to find that out.
    it.is_damaged = false
    true
  })

  if is_recorded { @seen = attempt }

  is_recorded
}

// Follows the moves that another tab has made on the open field.
fn catch_up() {
  if @slot.value.progress.has_moved_on(play.field.key(), @seen) { play.open(play.field) }
}
