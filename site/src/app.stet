import ./desk { Desk, Tools }
import ./play
import ./stage { Stage }
import ./tickets { Tickets }

view Page() {
  <main class="game dark">
    <header>
      <hgroup>
        <h1>"Strips Before the Storm"</h1>
        <p>{play.field.title()}</p>
      </hgroup>
    </header>
    <Tickets/>
    <Stage/>
    <Desk/>
    <Tools/>
  </main>
}
