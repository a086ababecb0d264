test "every glass on the shelf rests on the stand, and fits the stage" (shape: Shape) {
  bounds = shape.outline().bounds()
  expect (bounds.high.y - stand_y).abs() < 0.5
  expect bounds.low.y > -72 and bounds.low.x > -45 and bounds.high.x < 45
}
