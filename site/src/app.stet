import icons { Icon }
import ./address
import ./desk { Desk, Tools }
import ./help { Help }
import ./picker { Picker }
import ./play
import ./save
import ./stage { Stage }
import ./tickets { Tickets }

var is_picking = false
var is_helping = false

// After a field of the season comes the first one that's unsolved. Otherwise the player chooses.
fn move_on() {
  if play.field is :season(_) and save.first_unsolved is some(coming) {
    address.visit(:season(coming))
  } else {
    @is_picking = true
  }
}

view Page() {
  <main class="game dark" on.keydown={help.press_key(event)}>
    <header>
      <hgroup>
        <h1>"Strips Before the Storm"</h1>
        <p>{play.field.title()}</p>
      </hgroup>
      <button on.click={@is_picking = true}><Icon name={icons.wheat}/>"Fields"</button>
      <button on.click={@is_helping = true}>"Rules"</button>
    </header>
    <Tickets/>
    <Stage/>
    <Desk/>
    <Tools on.next={move_on()}/>
    if @is_picking { <Picker on.close={@is_picking = false}/> }
    if @is_helping { <Help on.close={@is_helping = false}/> }
  </main>
}
