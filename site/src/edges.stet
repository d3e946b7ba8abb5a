// A button beside each edge of the field, which adds up that edge of the crop and cuts it.
import ./gesture
import ./play
import ./rules/plot { Edge }
import ./scene/layout { Area, Layout, Point }
import ./words

pub view EdgeButtons(fit: Layout) {
  for edge in Edge.all {
    at = fit.to_pixels(middle_of_edge(Area.of(play.board.clues.field), edge))
    total = words.edge_total(play.board, edge)
    is_crossed = play.dead_ends.crosses(play.board, edge)
    <button
      class="edge {edge.name}"
      class.crossed={is_crossed}
      style.left="{at.x}px"
      style.top="{at.y}px"
      style.--margin="{fit.origin.x}px"
      aria-label="Cut the {edge.name} edge, {total}{if is_crossed { ", dead end" } else { "" }}"
      on.pointerenter={if not event.touch { gesture.hover(edge) }}
      on.pointerleave={gesture.hover(none)}
      on.click={
        gesture.hover(none)
        play.cut(edge)
      }
    >
      if is_crossed {
        <svg class="cross" viewBox="0 0 1 1" preserveAspectRatio="none" aria-hidden="true">
          <path d="M0 0L1 1M1 0L0 1"/>
        </svg>
      }
      <small>{edge.name}</small>
      <b>{total}</b>
    </button>
  }
}

fn middle_of_edge(area: Area, edge: Edge) -> Point {
  match edge {
    :north => Point { ..area.middle(), y: area.top }
    :east => Point { ..area.middle(), x: area.right }
    :south => Point { ..area.middle(), y: area.bottom }
    :west => Point { ..area.middle(), x: area.left }
  }
}
