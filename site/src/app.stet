import ./play
import ./stage { Stage }

view Page() {
  <main class="game dark">
    <header>
      <hgroup>
        <h1>"Strips Before the Storm"</h1>
        <p>{play.field.title()}</p>
      </hgroup>
    </header>
    <Stage/>
  </main>
}
