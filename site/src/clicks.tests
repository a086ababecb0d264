// The second half of a double click, which lands on the stage if the first took its button away.
import shading { Vec2, vec2 }
import test_tabs { BrowserTab, becomes_true, css, role, wait }
import ./visitor { choose, headline, is_resting, open_stage, sing_out_on, stroke, titles }

with test_tabs

fn middle_of(tab: BrowserTab, target: Str) -> Vec2 {
  box = tab.bounding_box(target)
  vec2(F32(box.x + box.width / 2.0), F32(box.y + box.height / 2.0))
}

// Clicks whatever is under the pointer.
fn click_here(tab: BrowserTab) {
  tab.pointer_down()
  tab.pointer_up()
}

fn press_stage(tab: BrowserTab, place: Vec2) {
  tab.point_at(css("canvas"), F64(place.x), F64(place.y))
  click_here(tab)
  wait(200ms)
}

fn double_click(tab: BrowserTab, target: Str) {
  tab.click(target)
  wait(120ms)
  click_here(tab)
  wait(200ms)
}

// It's scratched so deeply that any press breaks it again. The window is left at this size.
fn open_mended_goblet(width: Int, height: Int, has_touch_screen: Bool = false) -> BrowserTab {
  tab = open_stage(has_touch_screen)
  tab.click("Scratch")
  for _ in 0..3 { stroke(tab, [vec2(-9, -10), vec2(9, -10)]) }
  tab.click("Sing")
  tab.resize(width, height)
  tab.point_at(css("canvas"), F64(width) * 40.0 / 72.0, F64(height) * 0.6)
  tab.press("up")
  reassemble(tab)
  tab
}

fn reassemble(tab: BrowserTab) {
  expect becomes_true(15s, () => tab.is_visible("Reassemble"))
  tab.click("Reassemble")
  wait(4s)
}

test "a double click on Melt it whole leaves her resting, and one more press there starts her" {
  set_time_limit(5m)
  tab = open_mended_goblet(1200, 750)
  tab.click("Notebook")
  double_click(tab, "Melt it whole")
  wait(10s)
  expect is_resting(tab) and titles(tab) == ["Trial 1 · Goblet"]
  click_here(tab)
  wait(200ms)
  expect not is_resting(tab)
}

test "she rests through a double click on Help's Close, or on a drawing's Cancel" {
  set_time_limit(5m)
  tab = open_mended_goblet(1200, 750)
  tab.click("Melt it whole")
  for (opener, closer) in [("Help", "Close"), ("Draw", "Cancel")] {
    tab.click(opener)
    wait(1s)
    double_click(tab, closer)
    wait(2s)
    expect is_resting(tab)
  }
}

test "she rests through a double tap on Melt it whole, and keeps her pitch if the finger slips" {
  set_time_limit(5m)
  tab = open_mended_goblet(390, 800, has_touch_screen: true)
  place = middle_of(tab, "Melt it whole")
  tab.tap("Melt it whole")
  wait(120ms)
  tab.finger_down(css("canvas"), F64(place.x), F64(place.y))
  tab.finger_move(css("canvas"), F64(place.x) + 3.0, F64(place.y))
  tab.finger_up()
  wait(2s)
  expect is_resting(tab) and headline(tab).starts_with("E5 · 659 Hz · ")
}

test "a press in the middle of the window starts her, just after a click on Melt it whole" {
  set_time_limit(5m)
  tab = open_mended_goblet(1200, 750)
  tab.click("Melt it whole")
  wait(120ms)
  press_stage(tab, vec2(600, 375))
  expect not is_resting(tab)
}

test "a double click on the Shelf or on Save leaves a drawing alone, but one with putty sticks twice" {
  set_time_limit(5m)
  tab = open_stage()
  tab.click("Draw")
  wait(200ms)
  stroke(tab, [vec2(0, -2), vec2(0, -60)])
  tab.click("Cool it")
  wait(200ms)
  tab.click("Shelf")
  double_click(tab, "Drawing 1")
  tab.click("Cool it")
  wait(200ms)
  expect headline(tab).ends_with(" of 4 notes found")
  tab.click("Shelf")
  expect tab.texts(role(:menuitem))[6..] == ["Drawing 1", "Rename"]
  tab.press("escape")

  sing_out_on(tab, 82.56)
  tab.click("Notebook")
  tab.click("Set up again: trial 1")
  wait(200ms)
  choose(tab, "Rename")
  double_click(tab, "Save")
  wait(2s)
  expect is_resting(tab) and headline(tab).starts_with("B5 · 963 Hz · ")

  tab.click("Putty")
  stroke(tab, [vec2(0, -55)])
  wait(120ms)
  click_here(tab)
  tab.click("Sing")
  sing_out_on(tab, 81.54)
  expect tab.texts(css("#trial-2 > p")) == ["Not scratched, 2 presses of putty"]
}
