// The notebook on the page.
import shading { Vec2, vec2 }
import test_tabs { BoundingBox, BrowserTab, becomes_true, css, wait }
import ./camera { Camera }
import ./keys { commands }
import ./rules/pitch
import ./typist { Scene, expect_key_to_work }
import ./visitor {
  Color, choose, color_at, colors_along, comparison, expect_break, headline, holds, is_glassy,
  is_red, is_resting, is_vivid, is_whole, look, make_fragile, on_screen, open_stage, pixel,
  press_until_focused, reassemble, scratch_stem, sing_out_on, slide_on_keys_to, slide_to, stroke,
  titles, trial, window,
}

with test_tabs

// Where a trial's picture has this circle, in the stage's units.
fn pictured(tab: BrowserTab, number: Int, part: Str) -> Vec2 {
  [x, y] = ["cx", "cy"].filter_map(axis => {
    tab.attribute(css("#trial-{number} .{part}"), axis)?.to_float()
  }) else panic("a circle has a center")

  vec2(F32(x), F32(y))
}

fn is_near(at: Vec2, x: F32, y: F32) -> Bool { (at - vec2(x, y)).length() < 1.5 }

fn has_scratches_pictured(tab: BrowserTab, number: Int) -> Bool {
  tab.attribute(css("#trial-{number} .scratches"), "d") is some(path) and not path.is_empty()
}

// Waits for the glass to fall apart, and gives the page's count.
fn shards(tab: BrowserTab) -> Text {
  expect becomes_true(10s, () => tab.is_visible("Reassemble"))
  headline(tab).cut_text(" specks in ").1?.strip_suffix(" shards") else panic("it's in shards")
}

fn is_minty(color: Color) -> Bool { color.g > color.r + 20 and color.g > color.b + 15 }

// How high the compared trial's chart is at a pitch, in hundredths of the window's height.
fn faint_height(tab: BrowserTab, note: F32) -> F32? {
  x = pitch.share_of(note) * window.x
  row = try List
    .filled_by(56, i => pixel(tab, vec2(x, F32(421 + i))))
    .find_where(it => is_minty(it))
  100 - F32(421 + row) / 5
}

// The goblet's E5 peaks above the dashed line, which is 11 high.
fn has_faint_peak(tab: BrowserTab, hertz: F64) -> Bool {
  faint_height(tab, pitch.from_hertz(hertz)) is some(height) and height > 12
}

// The number that's by a ring at this point, if a ring is there.
fn ring_at(tab: BrowserTab, at: Vec2) -> Text? {
  numbers = tab.texts(css(".ring-number"))
  sides = [vec2(0, 1), vec2(0, -1), vec2(1, 0), vec2(-1, 0)]
  is_drawn = sides.all(
    side => colors_along(tab, at + side * 1.5, at + side * 2.5)
      .any(it => it.g > 190 and it.g > it.b)
  )
  expect is_drawn == (numbers.size == 1)
  number = try numbers.first()
  box = tab.bounding_box(css(".ring-number"))
  middle = vec2(F32(box.x + box.width / 2.0), F32(box.y + box.height / 2.0))
  expect (middle - on_screen(at)).length() < 40
  number
}

fn is_origin_marked(tab: BrowserTab, at: Vec2) -> Bool {
  colors_along(tab, at + vec2(0, 3), at + vec2(0, 5)).any(is_red)
}

fn expect_empty(tab: BrowserTab) {
  expect titles(tab) == [] and tab.has_text(css("#trials"), "No trials yet. To make one, lead her")
  expect tab.is_disabled("Copy")
}

test "a glass that she breaks by herself makes no trial, though the notebook is open" {
  set_time_limit(15m)
  tab = open_stage()
  tab.press("n")
  expect_break(tab, 30s)
  expect_empty(tab)

  // Nor does taking over while it cracks.
  slide_to(tab, 60)
  _ = shards(tab)
  expect_empty(tab)

  choose(tab, "Tuning fork")
  tab.click("Watch")
  for _ in 0..2 { tab.click("Notebook") }
  expect_break(tab, 30s)
  expect_empty(tab)
}

const first_trial: List<Text> = [
  "Trial 1 · Goblet",
  "Not scratched, no putty",
  "E5 · 659 Hz",
  "E5 · 651 Hz",
  "in unscratched glass",
]

// Returns the count of its shards.
fn break_bare_goblet(tab: BrowserTab) -> Text {
  choose(tab, "Goblet")
  for note in 37..=107 by 2 {
    slide_on_keys_to(tab, F32(note))
    wait(400ms)
  }

  wait(500ms)
  expect headline(tab).ends_with("8 of 8 notes found")
  sing_out_on(tab, 76)
  tab.click("Notebook")
  expect trial(tab, 1) == first_trial + [""] and is_near(pictured(tab, 1, "crack"), 17, -44)
  expect tab.count(css("#trial-1 .putty")) == 0 and not has_scratches_pictured(tab, 1)
  count = shards(tab)
  expect trial(tab, 1) == first_trial + [count]
  count
}

fn break_puttied_goblet(tab: BrowserTab) {
  reassemble(tab)
  tab.click("Melt it whole")

  tab.click("Compare trial 1")

  // The point is almost as near to another speck, so the camera has to be quite at rest.
  wait(5s)
  tab.click("Putty")
  for _ in 0..3 { stroke(tab, [vec2(16, -62)]) }
  look(tab)
  expect comparison(tab) == ["Comparing trial 1 · Goblet"] and is_resting(tab)
  expect has_faint_peak(tab, 651.0) and not has_faint_peak(tab, 616.0)
  expect tab.texts(css(".notes .breaks-it")).has("E♭5")
  expect ring_at(tab, pictured(tab, 1, "crack")) == "1"

  tab.click("Sing")
  sing_out_on(tab, 75)
  expect tab.count(css(".ring-number")) == 0
  count = shards(tab)
  expect tab.count(css(".ring-number")) == 0
  reassemble(tab)
  look(tab)
  (left, right) = (pictured(tab, 2, "crack"), pictured(tab, 1, "crack"))
  expect ring_at(tab, right) == "1"
  expect is_origin_marked(tab, left) and not is_origin_marked(tab, right)
  expect trial(tab, 2) == [
    "Trial 2 · Goblet", "Not scratched, 3 presses of putty", "E♭5 · 622 Hz", "E♭5 · 616 Hz",
    "in unscratched glass", count,
  ]
  expect is_near(pictured(tab, 2, "crack"), -17, -46)
    and is_near(pictured(tab, 2, "putty"), 17, -62)
}

const third_trial: List<Text> = [
  "Trial 3 · Goblet",
  "Scratched, no putty",
  "C5 · 523 Hz",
  "E5 · 651 Hz",
  "at a scratch",
  "",
]

fn break_scratched_goblet(tab: BrowserTab) {
  choose(tab, "Swan")
  look(tab)
  expect headline(tab) == "E♭5 · 622 Hz · 0 of 8 notes found"
  expect has_faint_peak(tab, 651.0) and tab.count(css(".ring-number")) == 0
  choose(tab, "Goblet")
  expect tab.texts(css(".ring-number")) == ["1"]
  tab.click("Scratch")
  slide_on_keys_to(tab, 72)

  // She's silent once the scratcher has left the keys.
  slide_to(tab, 72)
  wait(4s)
  for _ in 0..3 { scratch_stem(tab) }
  tab.click("Sing")
  tab.press("up")
  expect_break(tab, 5s)
  choose(tab, "Swan")
  expect trial(tab, 3) == third_trial and has_scratches_pictured(tab, 3)
  expect is_near(pictured(tab, 3, "crack"), -1.5, -10)
}

fn has_scratched_stem(tab: BrowserTab) -> Bool {
  look(tab)
  stem = colors_along(tab, vec2(1, -14), vec2(1, -28))
  expect stem.any(is_glassy) and not stem.any(is_vivid)
  color_at(tab, 1, -10).r > 150
}

fn set_up_scratched_goblet(tab: BrowserTab) {
  tab.click("Draw")
  wait(200ms)
  expect tab.count(css(".ring-number")) == 0
  stroke(tab, [vec2(0, -2), vec2(0, -60)])
  tab.click("Set up again: trial 3")
  wait(200ms)
  expect headline(tab).starts_with("C5 · 523 Hz · ") and is_resting(tab)
  tab.click("Shelf")
  expect tab.is_visible("Drawing 1")
  tab.press("escape")

  tab.click("Compare trial 2")
  tab.click("Copy")
  tab.click("Close the notebook")
  wait(30s)
  expect headline(tab).starts_with("C5 · 523 Hz · ") and is_resting(tab) and has_scratched_stem(tab)

  tab.click("Polish")
  expect not has_scratched_stem(tab)
  tab.click("Notebook")
  tab.click("Set up again: trial 3")
  wait(2s)
  expect has_scratched_stem(tab) and trial(tab, 3) == third_trial
  tab.click("Notebook")
}

// Returns the count of its shards.
fn repeat_puttied_goblet(tab: BrowserTab) -> Text {
  tab.press("n")
  tab.press("down")
  press_until_focused(tab, "tab", "Set up again: trial 2")
  expect is_resting(tab)
  tab.press("enter")
  wait(2s)
  expect headline(tab) == "E♭5 · 622 Hz · 8 of 8 notes found" and is_resting(tab)
  expect not has_scratched_stem(tab) and color_at(tab, 16, -62).r > color_at(tab, 16, -62).b + 40

  tab.press("up")
  expect_break(tab, 5s)
  count = shards(tab)
  expect trial(tab, 4) == [Text("Trial 4 · Goblet")] + trial(tab, 2)[1..5] + [count]
  for part in ["putty", "crack"] { expect pictured(tab, 4, part) == pictured(tab, 2, part) }

  // The ring and the mark are now in the same place, and both show.
  reassemble(tab)
  look(tab)
  crack = pictured(tab, 4, "crack")
  expect ring_at(tab, crack) == "2" and is_origin_marked(tab, crack)

  // The faint chart is hidden behind one that's the same, so this takes the putty off.
  tab.click("Melt it whole")
  wait(2s)
  tab.click("Polish")
  look(tab)
  expect comparison(tab) == ["Comparing trial 2 · Goblet"] and has_faint_peak(tab, 616.0)

  tab.click("Remove trial 2")
  look(tab)
  expect ring_at(tab, crack) is none and not has_faint_peak(tab, 616.0)
  expect comparison(tab) == [] and is_resting(tab)
  expect titles(tab) == ["Trial 4 · Goblet", "Trial 3 · Goblet", "Trial 1 · Goblet"]
  count
}

test "a student breaks a goblet bare, puttied and scratched, and goes back over the trials" {
  set_time_limit(30m)
  tab = open_stage()
  first_shards = break_bare_goblet(tab)
  break_puttied_goblet(tab)
  break_scratched_goblet(tab)
  expect trial(tab, 1) == first_trial + [first_shards]
  expect titles(tab) == ["Trial 3 · Goblet", "Trial 2 · Goblet", "Trial 1 · Goblet"]
  set_up_scratched_goblet(tab)
  fourth_shards = repeat_puttied_goblet(tab)

  tab.click("Copy")
  expect becomes_true(1s, () => tab.is_visible("Copied 3 trials."))
  expect tab.copied()
    == [
      "Trial\tGlass\tScratched\tPutty\tSung (Hz)\tOwn note (Hz)\tBegan\tShards",
      "1\tGoblet\tno\t0\t659\t651\tin unscratched glass\t{first_shards}",
      "3\tGoblet\tyes\t0\t523\t651\tat a scratch\t",
      "4\tGoblet\tno\t3\t622\t616\tin unscratched glass\t{fourth_shards}",
    ].join("\n")

  tab.double_click("Remove trial 4")
  choose(tab, "Swan")
  sing_out_on(tab, 72)
  expect titles(tab) == ["Trial 5 · Swan", "Trial 3 · Goblet", "Trial 1 · Goblet"]
}

// Trial 1 is a goblet that a hum would break.
fn open_with_fragile_trial(has_touch_screen: Bool = false) -> BrowserTab {
  tab = open_stage(has_touch_screen: has_touch_screen)
  make_fragile(tab)
  slide_to(tab, 76)
  expect_break(tab, 5s)
  tab.click("Notebook")
  tab
}

test "a trial can be set up while a glass cracks, on Watch, or while the GPU is away" {
  set_time_limit(10m)
  tab = open_with_fragile_trial()
  for moment in 0..3 {
    if moment > 0 { choose(tab, "Swan") }
    if moment == 1 { tab.click("Watch") }
    if moment == 2 { tab.lose_gpu(missing_for: 1s) }
    wait(500ms)
    tab.click("Set up again: trial 1")
    wait(4s)
    expect is_resting(tab) and tab.is_enabled("Polish")
    expect titles(tab) == ["Trial 1 · Goblet"] and trial(tab, 1).last() == ""
  }
}

test "a trial's chart shows only as far as it was explored, through Watch, until it's turned off" {
  set_time_limit(10m)
  tab = open_with_fragile_trial()
  choose(tab, "Goblet")
  slide_to(tab, 76)
  wait(2s)
  sing_out_on(tab, 76)
  choose(tab, "Tuning fork")
  tab.click("Watch")
  for off in ["Compare trial 2", "Stop comparing"] {
    tab.click("Compare trial 2")
    look(tab)
    expect has_faint_peak(tab, 651.0) and faint_height(tab, 44) is none
    expect tab.attribute("Compare trial 2", "aria-pressed") == "true"
    tab.click(off)
    look(tab)
    expect comparison(tab) == [] and not has_faint_peak(tab, 651.0)
  }

  expect tab.attribute("Watch", "aria-pressed") == "true"
}

test "straight after a trial is set up, every key does what Help says" {
  set_time_limit(15m)
  tab = open_with_fragile_trial()
  tab.click("Set up again: trial 1")
  wait(200ms)
  expect headline(tab).starts_with(trial(tab, 1)[2])
  resting = Scene {
    note: 76,
    headline: headline(tab),
    is_resting: true,
    is_fragile: true,
    has_notebook_open: true,
  }

  for command in commands {
    if not tab.is_visible("Trials") { tab.press("n") }
    tab.press_in("Set up again: trial 1", "space")
    expect_key_to_work(tab, command, resting)
  }
}

test "N and Escape open and close the notebook, and the arrows only sing from outside it" {
  set_time_limit(5m)
  tab = open_stage()
  slide_to(tab, 54)
  for closer in ["n", "escape"] {
    tab.press("n")
    expect tab.is_focused(css("#trials")) and tab.attribute("Notebook", "aria-expanded") == "true"
    tab.press("right")
    tab.press(closer)
    expect not tab.is_visible("Trials") and tab.is_focused(css("canvas"))
  }

  wait(1s)
  expect headline(tab).starts_with("F♯3")

  // A click leaves the keys with the stage.
  for target in [Text("Notebook"), css("#trials")] {
    tab.click(target)
    tab.press("right")
  }

  wait(1s)
  expect headline(tab).starts_with("G3 · 196 Hz")
  tab.click("Shelf")
  tab.press("escape")
  expect tab.is_visible("Trials")
}

// Scratches the drawing that's been cooled across its foot, and breaks it.
fn cool_and_break(tab: BrowserTab) {
  tab.click("Cool it")
  wait(200ms)
  tab.click("Scratch")
  for _ in 0..3 { stroke(tab, [vec2(-30, -10), vec2(30, -10)]) }
  tab.click("Sing")
  for note in 37..=107 {
    if not is_whole(tab) { return }
    slide_on_keys_to(tab, F32(note))
    wait(300ms)
  }

  panic("a hum breaks it")
}

fn has_arm(tab: BrowserTab) -> Bool {
  wait(5s)
  look(tab)
  expect colors_along(tab, vec2(-20, -30), vec2(5, -30)).any(is_glassy)
  colors_along(tab, vec2(8, -45), vec2(8, -60)).any(is_glassy)
}

test "a drawing's trial keeps its name and its outline, though the drawing is added to" {
  set_time_limit(15m)
  tab = open_stage()
  tab.click("Draw")
  wait(200ms)
  stroke(tab, [vec2(0, -2), vec2(0, -60)])
  cool_and_break(tab)
  choose(tab, "Drawing 1")
  wait(5s)
  stroke(tab, [vec2(0, -40), vec2(25, -55)])
  cool_and_break(tab)
  tab.click("Notebook")
  expect titles(tab) == ["Trial 2 · Drawing 2", "Trial 1 · Drawing 1"]

  tab.click("Compare trial 1")
  tab.click("Set up again: trial 2")
  expect has_arm(tab) and tab.count(css(".ring-number")) == 0
  tab.click("Set up again: trial 1")
  expect not has_arm(tab) and tab.texts(css(".ring-number")) == ["1"]
}

test "with 50 trials on a phone, every button can be reached, and nothing is cut off" {
  set_time_limit(80m)
  tab = open_with_fragile_trial(has_touch_screen: true)
  tab.resize(390, 800)
  for number in 1..50 {
    tab.click("Set up again: trial {number}")
    tab.press("up")
    expect becomes_true(3s, () => tab.count(css("#trials li")) == number + 1)
  }

  phone = BoundingBox { x: 0.0, y: 0.0, width: 390.0, height: 800.0 }
  expect tab.bounding_boxes(css(".toolbar button, .notebook, .notebook header button"))
    .all(box => holds(phone, box))
  expect not tab.overflows_horizontally(css("#trials"))

  for _ in 0..2 { tab.press("n") }
  list = tab.bounding_box(css("#trials"))
  for number in reverse 1..=50 {
    for action in ["Set up again:", "Compare", "Remove"] {
      button = "{action} trial {number}"
      tab.press("tab")
      expect tab.is_focused(button) and holds(list, tab.bounding_box(button))
    }
  }

  // The focus stays in the notebook when its button goes.
  tab.press("enter")
  expect titles(tab).last() == "Trial 2 · Goblet" and tab.is_focused(css("#trials"))
}

test "in a wide window the notebook leaves the widest glass and the chart in view" {
  set_time_limit(5m)
  tab = open_with_fragile_trial()
  for (width, height) in [(800, 500), (1024, 768), (1280, 720), (1920, 1080)] {
    tab.resize(width, height)
    (box, camera) =
      (tab.bounding_box(css(".notebook")), Camera { aspect: F32(width) / F32(height) })
    expect box.x > F64(camera.place_of(vec2(44.1, 0)).x) * F64(width)
    expect box.y + box.height < 0.84 * F64(height)
  }
}

test "on a small phone the toolbar fits, and the Shelf and Help keep their widths" {
  set_time_limit(5m)
  tab = open_stage(has_touch_screen: true)
  tab.resize(320, 600)
  phone = BoundingBox { x: 0.0, y: 0.0, width: 320.0, height: 600.0 }
  expect tab.bounding_boxes(css(".toolbar button")).all(box => holds(phone, box))
  tab.click("Shelf")
  expect tab.bounding_box("Snowflake").width > 80.0
  tab.press("escape")
  tab.click("Help")
  expect tab.has_text(css("dialog"), "written in the Notebook as a trial")
  expect tab.bounding_box("Close").width > 50.0
}
