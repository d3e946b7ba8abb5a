// The page's tests find cells by a Layout, so these check it without one.

test "a wide field is as large as the width allows, and lies in the middle" {
  // The margins take 58 pixels a side, which leaves 40 for each of 7 columns.
  fit = Layout(Plot { top: 0, left: 0, bottom: 4, right: 7 }, 400.0, 600.0)
  expect fit.to_pixels(Point { x: 0.0, y: 0.0 }) == Point { x: 60.0, y: 220.0 }
  expect fit.to_pixels(middle_of(Cell { row: 1, column: 6 })) == Point { x: 320.0, y: 280.0 }
  expect fit.to_scene(320.0, 280.0) == Point { x: 650.0, y: 150.0 }
}

test "every size of field is centered on every screen, with room for the buttons" {
  field = Plot { top: 0, left: 0, bottom: each(4..=7), right: each(4..=7) }
  (width, height) = each((360.0, 420.0), (912.0, 620.0), (900.0, 300.0))
  (fit, area) = (Layout(field, width, height), Area.of(field))
  middle = fit.to_pixels(area.middle())
  expect (middle.x - width / 2.0).abs() < 1.0 and (middle.y - height / 2.0).abs() < 1.0
  expect fit.origin.x >= 58.0 and fit.origin.y >= 62.0
}
