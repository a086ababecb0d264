// The second half of a double click, which lands on the stage if the first took its button away.
import shading { Vec2, vec2 }
import test_tabs { BrowserTab, becomes_true, css, role, wait }
import ./visitor {
  choose, headline, is_resting, make_fragile, open_stage, reassemble, sing_out_on, stroke, titles,
}

with test_tabs

fn middle_of(tab: BrowserTab, target: Str) -> Vec2 {
  box = tab.bounding_box(target)
  vec2(F32(box.x + box.width / 2.0), F32(box.y + box.height / 2.0))
}

// Clicks whatever is under the pointer.
fn click_here(tab: BrowserTab) {
  tab.pointer_down()
  tab.pointer_up()
}

fn press_stage(tab: BrowserTab, place: Vec2) {
  tab.point_at(css("canvas"), F64(place.x), F64(place.y))
  click_here(tab)
  wait(200ms)
}

fn double_click(tab: BrowserTab, target: Str) {
  tab.click(target)
  wait(120ms)
  click_here(tab)
  wait(200ms)
}

// It's fragile, so any press breaks it again. The window is left at this size.
fn open_mended_goblet(width: Int, height: Int, has_touch_screen: Bool = false) -> BrowserTab {
  tab = open_stage(has_touch_screen)
  make_fragile(tab)
  tab.resize(width, height)
  tab.point_at(css("canvas"), F64(width) * 40.0 / 72.0, F64(height) * 0.6)
  tab.press("up")
  reassemble(tab)
  tab
}

test "a double click on Melt it whole leaves her resting, and one more press there starts her" {
  set_time_limit(5m)
  tab = open_mended_goblet(1200, 750)
  tab.click("Notebook")
  double_click(tab, "Melt it whole")
  wait(10s)
  expect is_resting(tab) and titles(tab) == ["Trial 1 · Goblet"]
  click_here(tab)
  wait(200ms)
  expect not is_resting(tab)
}

test "she rests through a double click on Help's Close, or on a drawing's Cancel" {
  set_time_limit(5m)
  tab = open_mended_goblet(1200, 750)
  tab.click("Melt it whole")
  for (opener, closer) in [("Help", "Close"), ("Draw", "Cancel")] {
    tab.click(opener)
    wait(1s)
    double_click(tab, closer)
    wait(2s)
    expect is_resting(tab)
  }
}

test "she rests through a double tap on Melt it whole, and keeps her pitch if the finger slips" {
  set_time_limit(5m)
  tab = open_mended_goblet(390, 800, has_touch_screen: true)
  place = middle_of(tab, "Melt it whole")
  tab.tap("Melt it whole")
  wait(120ms)
  tab.finger_down(css("canvas"), F64(place.x), F64(place.y))
  tab.finger_move(css("canvas"), F64(place.x) + 3.0, F64(place.y))
  tab.finger_up()
  wait(2s)
  expect is_resting(tab) and headline(tab).starts_with("E5 · 659 Hz · ")

  // The first of these taps is outside Help's box, and closes it.
  tab.tap("Help")
  wait(1s)
  tab.finger_down(role(:dialog), -5.0, 300.0)
  box = tab.bounding_box(role(:dialog))
  tab.finger_up()
  wait(120ms)
  tab.finger_down(css("canvas"), box.x - 5.0, box.y + 300.0)
  tab.finger_up()
  wait(2s)
  expect is_resting(tab)
}

test "a press in the middle of the window starts her, just after a click on Melt it whole" {
  set_time_limit(5m)
  tab = open_mended_goblet(1200, 750)
  tab.click("Melt it whole")
  wait(120ms)
  press_stage(tab, vec2(600, 375))
  expect not is_resting(tab)
}

test "a double click on the Shelf or on Save leaves a drawing alone, but one with putty sticks twice" {
  set_time_limit(5m)
  tab = open_stage()
  tab.click("Draw")
  wait(200ms)
  stroke(tab, [vec2(0, -2), vec2(0, -60)])
  tab.click("Cool it")
  wait(200ms)
  tab.click("Shelf")
  double_click(tab, "Drawing 1")
  tab.click("Cool it")
  wait(200ms)
  expect headline(tab).ends_with(" of 4 notes found")
  tab.click("Shelf")
  expect tab.texts(role(:menuitem))[6..] == ["Drawing 1", "Rename"]
  tab.press("escape")

  // Up would open the Shelf again, if the focus stayed there.
  tab.focus(css("canvas"))
  sing_out_on(tab, 82.56)
  tab.click("Notebook")
  tab.click("Set up again: trial 1")
  wait(200ms)
  choose(tab, "Rename")
  double_click(tab, "Save")
  wait(2s)
  expect is_resting(tab) and headline(tab).starts_with("B5 · 963 Hz · ")

  tab.click("Putty")
  stroke(tab, [vec2(0, -55)])
  wait(120ms)
  click_here(tab)
  tab.click("Sing")
  sing_out_on(tab, 81.54)
  expect tab.texts(css("#trial-2 > p")) == ["Not scratched, 2 presses of putty"]
}

fn is_watching(tab: BrowserTab) -> Bool { tab.attribute("Watch", "aria-pressed") == "true" }

// Any press that reaches the world ends Watch, whatever is on the stage, and a move doesn't. Watch
// is turned on by a key, so that the test's own click is still the latest.
fn is_press_heard(tab: BrowserTab, place: Vec2, after: Duration = 120ms) -> Bool {
  if not is_watching(tab) { tab.press_in("Watch", "enter") }
  wait(after)
  press_stage(tab, place)
  heard = not is_watching(tab)
  tab.press("v")
  wait(500ms)
  heard
}

// Clicks just inside a control's edge, and gives a place that's 10 pixels further out. That's below
// it, except in the toolbar, where a tip would be in the way.
fn click_edge(tab: BrowserTab, target: Str) -> Vec2 {
  box = tab.bounding_box(target)
  (edge, outward) = if box.y < 30.0 { (0.0, -1.0) } else { (box.height, 1.0) }
  tab.point_at(target, box.width / 2.0, edge - 2.0 * outward)
  click_here(tab)
  vec2(F32(box.x + box.width / 2.0), F32(box.y + edge + 8.0 * outward))
}

fn expect_shielded(tab: BrowserTab, target: Str) {
  if is_press_heard(tab, click_edge(tab, target)) { panic("a press got through after {target}") }
}

test "no button, no item of the Shelf and no way to click a box shut lets a second click through" {
  set_time_limit(10m)
  tab = open_mended_goblet(800, 500)
  for key in ["m", "up"] {
    tab.press(key)
    wait(200ms)
  }

  expect becomes_true(15s, () => tab.is_visible("Reassemble"))
  expect_shielded(tab, "Reassemble")
  wait(4s)
  expect_shielded(tab, "Melt it whole")
  for button in ["Scratch", "Putty", "Sing", "Polish", "Watch", "Draw"] {
    expect_shielded(tab, button)
  }

  for button in ["Mirror", "Undo", "Cancel", "Cool it"] {
    tab.press("d")
    wait(200ms)
    stroke(tab, [vec2(0, -2), vec2(0, -60)])
    wait(200ms)
    expect_shielded(tab, button)
  }

  for (opener, closer) in [("Rename", "Save"), ("Rename", "Cancel"), ("Help", "Close")] {
    for is_outside in [false, true] {
      if opener == "Help" { tab.click("Help") } else { choose(tab, opener) }
      wait(1s)
      if is_outside {
        tab.point_at(role(:dialog), -30.0, 100.0)
        box = tab.bounding_box(role(:dialog))
        click_here(tab)
        expect not is_press_heard(tab, vec2(F32(box.x) - 30, F32(box.y) + 100))
      } else {
        tab.focus(closer)
        expect_shielded(tab, closer)
      }
    }
  }

  tab.click("Shelf")
  items = tab.texts(role(:menuitem)).filter(item => item != "Rename")
  tab.press("escape")
  for item in items {
    tab.click("Shelf")
    wait(1s)
    expect_shielded(tab, item)
  }

  tab.press("n")
  tab.click("Compare trial 2")
  tab.click("Remove trial 1")
  for button in ["Stop comparing", "Remove trial 2", "Close the notebook"] {
    expect_shielded(tab, button)
  }
}

test "a press is only ignored within half a second and 20 pixels of a click on a button" {
  set_time_limit(5m)
  tab = open_stage()
  for (offset, after, is_heard) in [
    (vec2(0, 0), 0ms, false), (vec2(0, 0), 490ms, false), (vec2(0, 0), 510ms, true),
    (vec2(0, -19), 120ms, false), (vec2(0, -21), 120ms, true), (vec2(-13, 13), 490ms, false),
    (vec2(15, 15), 120ms, true),
  ] {
    tab.press("d")
    wait(200ms)
    place = middle_of(tab, "Cancel")
    tab.click("Cancel")
    expect (offset, after, is_press_heard(tab, place + offset, after)) == (offset, after, is_heard)
  }
}

test "a press counts straight after a click that's not on a button, or a button that's keyed" {
  set_time_limit(5m)
  tab = open_mended_goblet(800, 500)
  expect is_press_heard(tab, click_edge(tab, "Trace the cracks"))
  tab.press("n")
  expect is_press_heard(tab, click_edge(tab, css(".notebook")))
  press_stage(tab, vec2(400, 250))
  expect is_press_heard(tab, vec2(400, 250))

  // A browser reports the key as a click, at the window's corner or on the button.
  for place in [vec2(5, 5), middle_of(tab, "Watch") + vec2(0, 19.5)] {
    expect is_press_heard(tab, place)
  }
}
