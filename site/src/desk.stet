// What lies under the picture: a line of advice, a keypad for smudges, and the player's tools.
import icons { Icon }
import ./play
import ./playback
import ./rules/grid { Yield, greatest_yield, least_yield }
import ./words

pub view Desk() {
  <section class="desk">
    <p role="status">{play.message}</p>
    if play.is_solved {
      <p class="award {play.ribbon.name}"><Icon name={icons.award}/>{words.award(play.ribbon)}</p>
    } else if not play.board.clues.smudges().is_empty() {
      <Keypad/>
    }
  </section>
}

view Keypad() {
  <div class="keypad">
    <div role="group" aria-label="Smudges">
      for index, cell in play.board.clues.smudges() key index {
        written = play.board.yields.at(cell).map(amount => "{amount}") else "?"
        <button class="smudge" aria-pressed={play.chosen == cell} on.click={play.point_out(cell)}>
          "{words.cell_name(cell)}: {written}"
        </button>
      }
    </div>
    <div role="group" aria-label="Yields">
      for digit in least_yield..=greatest_yield {
        <button class="digit" on.click={play.pencil(Yield.of(digit))}>"{digit}"</button>
      }
      <button class="digit" aria-label="Rub out" on.click={play.pencil(none)}>
        <Icon name={icons.eraser}/>
      </button>
    </div>
  </div>
}

pub view Tools(on.next) {
  is_untouched = play.board.passes.is_empty()

  <div class="tools" class.playing={not play.is_solved} tabindex="-1">
    if play.is_solved {
      <button on.click={play.play_again()}><Icon name={icons.sprout}/>"Play again"</button>
      <button class="primary" on.click={on.next()}>
        <Icon name={icons.arrow_right}/>"Next field"
      </button>
      // This takes the place of Hint, where one press too many does no harm.
      <button on.click={playback.replay()}><Icon name={icons.tractor}/>"Replay"</button>
    } else {
      <button disabled={is_untouched} on.click={play.take_back()}>
        <Icon name={icons.undo_2}/>"Take back"
      </button>
      <button disabled={is_untouched} on.click={play.rewind(0)}>
        <Icon name={icons.sprout}/>"Start over"
      </button>
      <button class="fork" disabled={play.fork is none} on.click={play.back_to_fork()}>
        <Icon name={icons.split}/>"Back to the fork"
      </button>
      <button class="hint" on.click={play.take_hint()}><Icon name={icons.lightbulb}/>"Hint"</button>
    }
  </div>
}
