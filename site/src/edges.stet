// A button beside each edge of the field, which adds up that edge of the crop and cuts it.
import ./gesture
import ./play
import ./rules/plot { Edge }
import ./scene/layout { Area, Layout, Point }
import ./words

pub view EdgeButtons(fit: Layout) {
  for edge in Edge.all {
    at = fit.to_pixels(middle_of_edge(Area.of(play.board.clues.field), edge))
    total = words.edge_total(play.board, edge)
    <button
      class="edge {edge.name}"
      style.left="{at.x}px"
      style.top="{at.y}px"
      style.--margin="{fit.origin.x}px"
      aria-label="Cut the {edge.name} edge, {total}"
      on.pointerenter={if not event.touch { gesture.hover(edge) }}
      on.pointerleave={gesture.hover(none)}
      on.click={
        gesture.hover(none)
        play.cut(edge)
      }
    >
      <small>{edge.name}</small>
      <b>{total}</b>
    </button>
  }
}

fn middle_of_edge(area: Area, edge: Edge) -> Point {
  match edge {
    :north => Point { ..area.middle(), y: area.top }
    :east => Point { ..area.middle(), x: area.right }
    :south => Point { ..area.middle(), y: area.bottom }
    :west => Point { ..area.middle(), x: area.left }
  }
}
