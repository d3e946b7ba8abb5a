// The page's address, which names the field that's open.
import router
import ./play
import ./rules/farm { Field, SeasonField }
import ./save

live key = router.query("field") else ""

pub fn visit(field: Field) { router.push("?field={field.key()}") }

task follow {
  restart on @key

  // Only `open_stand_in` replaces the address, and it has opened that field already.
  if router.arrival == :replaced { return }
  match Field.from_key(@key) {
    some(named) => play.open(named)
    none => open_stand_in()
  }
}

// Opens the first unsolved field, for an address that's bare or names none.
fn open_stand_in() {
  field = Field.season(save.first_unsolved else SeasonField.paddock)
  play.open(field, is_link_bad: not @key.is_empty())

  // The address has to name the field, or a friend who's sent it would get their own next one.
  router.replace("?field={field.key()}")
}
