// What lies under the picture: a line of advice, and the player's tools.
import icons { Icon }
import ./play

pub view Desk() {
  <section class="desk">
    <p role="status">{play.message}</p>
  </section>
}

pub view Tools() {
  is_untouched = play.board.passes.is_empty()

  <div class="tools">
    <button disabled={is_untouched} on.click={play.take_back()}>
      <Icon name={icons.undo_2}/>"Take back"
    </button>
    <button disabled={is_untouched} on.click={play.rewind(0)}>
      <Icon name={icons.sprout}/>"Start over"
    </button>
  </div>
}
