import shading { vec2 }

// Four specks in a row, 100 apart, so that moving one by 1 is a strain of 10,000.
const row: List<Bond> = List.filled_by(3, i => Bond { a: i, b: i + 1, gauge: vec2(0.01, 0) })
const sound: List<Strength> = [40_000, 40_000, 40_000]

fn moved(by: [F32]) -> List<Vec2> { by.map(x => vec2(x, 0)) }

test "a bond bears its full strength, and any squeeze" {
  var damage = Damage.new(3)
  expect damage.inspect(row, moved([0, 4, -50, -50]), sound) is none
  expect damage.origin() is none
}

test "the worst bond goes first, and stays the origin" {
  var damage = Damage.new(3)
  offsets = moved([0, 5, 6, 14])
  expect damage.inspect(row, offsets, sound)?.bond == 2
  expect damage.inspect(row, offsets, sound)?.bond == 0
  expect damage.inspect(row, offsets, sound) is none
  expect damage.is_broken == [true, false, true]
  expect damage.origin() == Break { bond: 2, strain: 80_000, strength: 40_000 }
}

test "a weak bond breaks while sound ones bear more" {
  var damage = Damage.new(3)
  expect damage.inspect(row, moved([0, 3, 5, 8]), [40_000, 10_000, 40_000])?.bond == 1
}

test "of two bonds that are equally overloaded, only one is first" {
  var damage = Damage.new(3)
  _ = damage.inspect(row, moved([0, 8, 16, 16]), sound)
  expect damage.is_broken == [true, false, false]
}
