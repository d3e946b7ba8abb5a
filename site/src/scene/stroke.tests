const crop = Plot { top: 1, left: 1, bottom: 4, right: 5 }

fn line(x: F64, y: F64, to_x: F64, to_y: F64) -> Stroke {
  Stroke { from: Point { x, y }, to: Point { x: to_x, y: to_y } }
}

test "a line along an edge names it, even if it's short, crooked or backward" {
  expect line(20.0, 120.0, 600.0, 180.0).edge(crop) == :north
  expect line(450.0, 350.0, 400.0, 350.0).edge(crop) == :south
  expect line(150.0, 390.0, 170.0, 110.0).edge(crop) == :west
  expect line(450.0, 150.0, 450.0, 250.0).edge(crop) == :east
}

test "a line through the middle or over stubble, or a tap, names no edge" {
  expect line(150.0, 250.0, 450.0, 250.0).edge(crop) is none
  expect line(150.0, 50.0, 450.0, 50.0).edge(crop) is none
  expect line(10.0, 150.0, 90.0, 150.0).edge(crop) is none
  expect line(150.0, 150.0, 170.0, 150.0).edge(crop) is none
}

test "a line across the end of a last row takes just that cell" {
  expect line(450.0, 110.0, 450.0, 190.0).edge(Plot { ..crop, bottom: 2 }) == :east
}

test "a line that's no longer than a finger may slip is a tap on the cell where it began" {
  slipped = Stroke { ..line(195.0, 150.0, 250.0, 150.0), slip: 60.0 }
  expect slipped.edge(crop) is none and slipped.cell() == Cell { row: 1, column: 1 }
  expect Stroke { ..slipped, slip: 50.0 }.edge(crop) == :north
}

test "a swipe runs up or down, from more than a cell beyond a side or a corner" {
  expect line(150.0, -1.0, 160.0, 300.0).is_swipe(crop)
  expect line(601.0, 300.0, 590.0, 280.0).is_swipe(crop)
  expect line(20.0, 480.0, 20.0, 100.0).is_swipe(crop)
  expect not line(150.0, 0.0, 160.0, 300.0).is_swipe(crop)
  expect not line(30.0, 470.0, 30.0, 100.0).is_swipe(crop)
  expect not line(-50.0, 150.0, 400.0, 160.0).is_swipe(crop)
}
