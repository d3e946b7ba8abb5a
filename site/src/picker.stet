// The dialog in which a field is chosen.
import icons { Icon }
import locale
import widgets/dialog
import ./address
import ./play
import ./rules/farm { Acreage, Field, Place, SeasonField, fields_in_series }
import ./save

pub view Picker(on.close) {
  fn choose(field: Field) {
    address.visit(field)
    on.close()
  }

  fn choose_today() {
    if locale.local_date(Clock.now()) is some(today) { choose(Field.of_the_day(today)) }
  }

  <dialog.Dialog aria-label="Choose a field" on.close={on.close()}>
    <h2>"The season"</h2>
    <div class="fields">
      for one in SeasonField.all {
        <button
          class="field"
          aria-current={if play.field == Field.season(one) { "true" }}
          on.click={choose(:season(one))}
        >
          <b>{Field.season(one).title()}</b>
          match save.ribbons.get(Field.season(one).key()) {
            some(won) => <small class="won {won.name}"><Icon name={icons.award}/>{won.name}</small>
            none => <small>"{one.columns} × {one.rows}"</small>
          }
        </button>
      }
    </div>
    <h2>"Further afield"</h2>
    <p>"None of these can be solved without the storm."</p>
    <div class="fields pairs">
      <button on.click={choose_today()}>"Field of the day"</button>
      for acreage in Acreage.all {
        <button on.click={choose(Field.of_size(acreage, Place(Random.below(fields_in_series))))}>
          "New {acreage.name} field"
        </button>
      }
    </div>
    <p class="muted">"To share a field, send the page's address."</p>
    <button on.click={on.close()}>"Close"</button>
  </dialog.Dialog>
}
