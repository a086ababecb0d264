const stick: List<Vec2> = List.filled_by(11, i => vec2(0, -30 - F32(i)))

test "a body takes on its specks' shift, turn and speed" {
  arms = stick.map(home => home - vec2(0, -35))
  offsets = arms.map(arm => vec2(2, 1) + arm.perpendicular() * 0.05)
  body = Body.fit(stick, offsets, arms.map(arm => vec2(-3, 0) + arm.perpendicular() * 2))
  expect (body.velocity - vec2(-3, 0)).length() < 0.001 and (body.spin - 2).abs() < 0.1
  for i, home in stick {
    expect (body.carry(home) - home - offsets[i]).length() < 0.02
  }
}

fn check_throw(x: i8, y: i8, spin: i8) {
  still = stick.map(_ => Vec2.zero())
  var body = Body.fit(stick, still, still)
  (body.angle, body.velocity, body.spin) = (0.1, vec2(F32(x), F32(y)) / 4, F32(spin) / 20)
  for _ in 0..900 {
    body.fall(1.0 / 60.0)
    expect stick.all(home => body.carry(home).y < 0)
  }

  expect stick.all(home => body.carry(home).y > -1)
  expect body.shift.x.abs() < 48
}

test "however a stick is thrown, it ends up lying on the lid, in sight" (x: i8, y: i8, spin: i8) {
  check_throw(x, y, spin)
}

test "a stick that cartwheels outward stops at the edge" { check_throw(106, -128, 80) }
