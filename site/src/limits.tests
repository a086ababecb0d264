// The limits that README.md gives, as the page shows them.
import shading { vec2 }
import test_tabs { BrowserTab, css, wait }
import ./rules/lattice { Lattice }
import ./rules/pen { Line, closed, cooled, hole_count, line }
import ./rules/pitch
import ./visitor {
  advice, choose, color_at, expect_break, headline, is_brass, is_whole, look, make_fragile,
  open_stage, sing_out_on, slide_to, stroke, trial, window,
}

with test_tabs

test "a hum breaks the unscratched snowflake once it has putty on it" {
  set_time_limit(10m)
  tab = open_stage()
  choose(tab, "Snowflake")
  slide_to(tab, pitch.from_hertz(535.0))
  wait(20s)
  expect is_whole(tab)

  choose(tab, "Snowflake")
  tab.click("Putty")
  for _ in 0..2 { stroke(tab, [vec2(17, -19)]) }
  tab.click("Sing")
  slide_to(tab, pitch.from_hertz(535.0))
  expect_break(tab, 10s)
  tab.click("Notebook")
  expect trial(tab, 1)[1] == "Not scratched, 2 presses of putty"
  expect trial(tab, 1)[3] == "C♯5 · 544 Hz"
}

test "Up is kept while Putty is in hand, and she sings out once she can" {
  set_time_limit(5m)
  tab = open_stage()
  choose(tab, "Goblet")
  tab.point_at(css("canvas"), F64(pitch.share_of(76) * window.x), F64(window.y / 2))
  wait(1s)
  tab.click("Putty")
  tab.press("up")
  wait(5s)
  expect is_whole(tab)
  tab.click("Sing")
  expect_break(tab, 5s)
  expect headline(tab) == "E5 · 659 Hz breaks it"
}

test "a trial counts only the presses of putty that stuck" {
  set_time_limit(5m)
  tab = open_stage()
  choose(tab, "Goblet")
  tab.click("Putty")
  stroke(tab, [vec2(0, -55)])
  for _ in 0..8 { stroke(tab, [vec2(0, -18)]) }
  make_fragile(tab)
  sing_out_on(tab, 76)
  tab.click("Notebook")
  expect trial(tab, 1)[1] == "Scratched, 6 presses of putty"
}

fn draw_and_cool(tab: BrowserTab, points: Line, is_mirrored: Bool = false) {
  tab.click("Draw")
  wait(200ms)
  if is_mirrored { tab.click("Mirror") }
  stroke(tab, points)
  tab.click("Cool it")
  wait(200ms)
}

test "a square cools solid, but as a hollow frame if its line runs well past its start" {
  set_time_limit(5m)
  tab = open_stage()
  square = closed(line([(-20, -55), (20, -55), (20, -15), (-20, -15)]))
  draw_and_cool(tab, square)
  expect headline(tab).ends_with(" of 2 notes found")
  expect hole_count(cooled([square])) == 0

  overrun = square + [vec2(0, -55)]
  draw_and_cool(tab, overrun)
  expect headline(tab).ends_with(" of 8 notes found")
  frame = cooled([overrun])
  expect hole_count(frame) == 1 and frame.depth_at(vec2(0, -26)) < -15
}

test "a short level line has no note in her range, and a long one has two" {
  set_time_limit(5m)
  tab = open_stage()
  draw_and_cool(tab, line([(-10, -30), (10, -30)]))
  expect headline(tab).ends_with(" · 0 of 0 notes found")
  expect advice(tab) == "This glass has no note in her range. Try another shape."
  slide_to(tab, 76)
  tab.pointer_down()
  wait(10s)
  expect headline(tab) == "E5 · 659 Hz · 0 of 0 notes found"
  tab.pointer_up()

  draw_and_cool(tab, line([(-30, -30), (30, -30)]))
  expect headline(tab).ends_with(" of 2 notes found")
}

test "the stand holds only the left foot of a mirrored arch" {
  set_time_limit(5m)
  tab = open_stage()
  half = line([(25, -4), (25, -45), (0, -65)])
  draw_and_cool(tab, half, is_mirrored: true)
  expect headline(tab).ends_with(" of 8 notes found")

  look(tab)
  expect is_brass(color_at(tab, -24, -0.8)) and not is_brass(color_at(tab, 26, -0.8))
  gripped = Lattice.of(cooled([half], is_mirrored: true)).specks.filter(speck => speck.is_gripped)
  expect not gripped.is_empty() and gripped.all(speck => speck.home.x < -20)
}

test "once the pen has run out, another line adds nothing, and isn't there to undo" {
  set_time_limit(5m)
  tab = open_stage()
  tab.click("Draw")
  wait(200ms)
  stroke(tab, List.filled_by(12, i => vec2(F32(40 - i % 2 * 80), F32(5 * i - 65))))
  wait(200ms)
  expect headline(tab) == "That's all the glass there is"

  stroke(tab, line([(0, -68), (0, -5)]))
  tab.click("Undo")
  wait(200ms)
  expect headline(tab) == "Draw in molten glass" and tab.is_disabled("Cool it")
}
