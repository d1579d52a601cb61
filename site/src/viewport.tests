// A page test only sees the map at rest, so these catch it in mid-glide.

// The map is drawn at twice the stage's size, with its top left quarter showing.
const gliding = Layout {
  stage: Rect { x: 0.0, y: 0.0, width: 1400.0, height: 900.0 },
  cover: Rect { x: 1288.0, y: 860.0, width: 104.0, height: 32.0 },
  map: Rect { x: 0.0, y: 0.0, width: 2800.0, height: 1800.0 },
}

fn ring_at(x: F64, y: F64) -> Rect {
  Rect { x: x - 76.0, y: y - 76.0, width: 152.0, height: 152.0 }
}

test "a stop that's gliding out of view is brought back" {
  to_far_corner = Zoom(scale: 2.0, x: 0.75, y: 0.75)
  expect showing(to_far_corner, gliding, ring_at(700.0, 675.0), [])
    == Zoom(scale: 2.0, x: 0.25, y: 0.375)
}

test "a stop that's gliding into view is left to come" {
  to_far_corner = Zoom(scale: 2.0, x: 0.75, y: 0.75)
  expect showing(to_far_corner, gliding, ring_at(1750.0, 1350.0), []) == to_far_corner
}

test "a stop that will outgrow the stage as the map zooms in is brought to the middle" {
  // Its middle will be 100 pixels from the right edge, and its radius 152.
  closer = Zoom(scale: 4.0, x: 1.0 / 7.0, y: 0.25)
  expect showing(closer, gliding, ring_at(700.0, 450.0), []) == Zoom(scale: 4.0, x: 0.25, y: 0.25)
}
