// The weighbridge's tickets, one for each pass, with the storm's moves marked between them.
import icons { Icon }
import ./play
import ./playback
import ./rules/board { Board }
import ./rules/clues { Clues }
import ./words

pub view Tickets() {
  <section class="tickets" aria-labelledby="tickets-title">
    <h2 id="tickets-title">"Load tickets"</h2>
    <ol>
      for turn in 0..play.board.clues.loads.size {
        <li>
          <Ticket
            board={play.board}
            turn={turn}
            is_current={turn == (playback.replayed_turn else play.board.passes.size)}
          />
          if column_rained_on(play.board.clues, turn + 1) is some(column) {
            <p class="rain">
              <Icon name={icons.cloud_rain}/>
              <span>
                <span class="long">"Rain reaches column "</span>{words.column_name(column)}
              </span>
            </p>
          }
        </li>
      }
    </ol>
    if play.field is :season(one) and words.lesson(one) is some(lesson) {
      <p class="lesson">{lesson}</p>
    }
  </section>
}

// The column that the storm moves onto after this many passes, unless the harvest is over by then.
fn column_rained_on(clues: Clues, done: Int) -> Int? {
  column = clues.storm.front(done - 1)
  if done < clues.loads.size and clues.storm.deadline(column) == done { column } else { none }
}

view Ticket(board: Board, turn: Int, is_current: Bool) {
  ticket = board.clues.loads.get(turn) else return
  tally = board.tally(turn)
  can_rewind = tally != :uncut and not play.is_solved
  is_marked = play.dead_ends.marks(board, turn)

  <button
    class="ticket plain"
    class.drawn={tally != :uncut}
    class.wrong={tally is :disagrees(_)}
    class.dead={is_marked}
    aria-current={if is_current { "step" }}
    title={if can_rewind { "Take back this pass and those after it" }}
    disabled={not can_rewind}
    on.click={play.rewind(turn)}
  >
    <span class="turn">
      "{turn + 1}"
      if is_marked {
        <span class="mark" role="img" aria-label="dead end"><Icon name={icons.ban}/></span>
      }
    </span>
    match ticket {
      some(load) => <b class="load">"{load}"</b>
      none => <b class="load washed" role="img" aria-label="washed out">"?"</b>
    }
    <span class="strip long">
      if board.passes.get(turn) is some(pass) { {words.strip_name(pass.strip())} }
    </span>
    <span class="tally long">
      match tally {
        :uncut => ""
        :incomplete => "has a smudge"
        :agrees(total) => if ticket is none { "= {total}" } else { "= {total} ✓" }
        :disagrees(total) => "= {total} ✗"
      }
    </span>
  </button>
}
