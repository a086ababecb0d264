// The notebook on the page.
import shading { Vec2, vec2 }
import test_tabs { BrowserTab, becomes_true, css, wait }
import ./visitor { headline, open_stage, slide_on_keys_to, slide_to, stroke }

with test_tabs

// What a trial says, from its title to its shards.
fn trial(tab: BrowserTab, number: Int) -> List<Text> {
  tab.texts(css("#trial-{number} :is(h3, p, dd)"))
}

fn titles(tab: BrowserTab) -> List<Text> { tab.texts(css("#trials h3")) }

// Where a trial's picture has this circle, in the stage's units.
fn pictured(tab: BrowserTab, number: Int, part: Str) -> Vec2 {
  [x, y] = ["cx", "cy"].filter_map(axis => {
    tab.attribute(css("#trial-{number} .{part}"), axis)?.to_float()
  }) else panic("a circle has a center")

  vec2(F32(x), F32(y))
}

fn is_near(at: Vec2, x: F32, y: F32) -> Bool { (at - vec2(x, y)).length() < 1.5 }

fn has_scratches_pictured(tab: BrowserTab, number: Int) -> Bool {
  tab.attribute(css("#trial-{number} .scratches"), "d") is some(path) and not path.is_empty()
}

fn pick(tab: BrowserTab, name: Str) {
  tab.click("Shelf")
  tab.click(name)
  wait(200ms)
}

fn expect_break(tab: BrowserTab, within: Duration) {
  expect becomes_true(within, () => headline(tab).ends_with("Hz breaks it"))
}

fn sing_out_on(tab: BrowserTab, note: F32) {
  slide_on_keys_to(tab, note)
  wait(1s)
  tab.press("up")
  expect_break(tab, 5s)
}

// Waits for the glass to fall apart, and gives the page's count.
fn shards(tab: BrowserTab) -> Text {
  expect becomes_true(10s, () => tab.is_visible("Reassemble"))
  headline(tab).cut_text(" specks in ").1?.strip_suffix(" shards") else panic("it's in shards")
}

fn reassemble(tab: BrowserTab) {
  tab.click("Reassemble")
  expect becomes_true(5s, () => tab.is_visible("Melt it whole"))
}

fn expect_empty(tab: BrowserTab) {
  expect titles(tab) == [] and tab.has_text(css("#trials"), "No trials yet. To make one, lead her")
}

test "a glass that she breaks by herself makes no trial, though the notebook is open" {
  set_time_limit(15m)
  tab = open_stage()
  tab.press("n")
  expect_break(tab, 30s)
  expect_empty(tab)

  // Nor does taking over while it cracks.
  slide_to(tab, 60)
  _ = shards(tab)
  expect_empty(tab)

  pick(tab, "Tuning fork")
  tab.click("Watch")
  for _ in 0..2 { tab.click("Notebook") }
  expect_break(tab, 30s)
  expect_empty(tab)
}

const first_trial: List<Text> = [
  "Trial 1 · Goblet",
  "Not scratched, no putty",
  "E5 · 659 Hz",
  "E5 · 651 Hz",
  "in unscratched glass",
]

// Returns the count of its shards.
fn break_bare_goblet(tab: BrowserTab) -> Text {
  pick(tab, "Goblet")
  for note in 37..=107 by 2 {
    slide_on_keys_to(tab, F32(note))
    wait(400ms)
  }

  wait(500ms)
  expect headline(tab).ends_with("8 of 8 notes found")
  sing_out_on(tab, 76)
  tab.click("Notebook")
  expect trial(tab, 1) == first_trial + [""] and is_near(pictured(tab, 1, "crack"), 17, -44)
  expect tab.count(css("#trial-1 .putty")) == 0 and not has_scratches_pictured(tab, 1)
  count = shards(tab)
  expect trial(tab, 1) == first_trial + [count]
  count
}

fn break_puttied_goblet(tab: BrowserTab) {
  reassemble(tab)
  tab.click("Melt it whole")

  // The point is almost as near to another speck, so the camera has to be quite at rest.
  wait(5s)
  tab.click("Putty")
  for _ in 0..3 { stroke(tab, [vec2(16, -62)]) }
  tab.click("Sing")
  sing_out_on(tab, 75)
  count = shards(tab)
  reassemble(tab)
  expect trial(tab, 2) == [
    "Trial 2 · Goblet", "Not scratched, 3 presses of putty", "E♭5 · 622 Hz", "E♭5 · 616 Hz",
    "in unscratched glass", count,
  ]
  expect is_near(pictured(tab, 2, "crack"), -17, -46)
    and is_near(pictured(tab, 2, "putty"), 17, -62)
}

const third_trial: List<Text> = [
  "Trial 3 · Goblet",
  "Scratched, no putty",
  "C5 · 523 Hz",
  "E5 · 651 Hz",
  "at a scratch",
  "",
]

fn break_scratched_goblet(tab: BrowserTab) {
  pick(tab, "Swan")
  expect headline(tab) == "E♭5 · 622 Hz · 0 of 8 notes found"
  pick(tab, "Goblet")
  tab.click("Scratch")
  slide_on_keys_to(tab, 72)

  // She's silent once the scratcher has left the keys.
  slide_to(tab, 72)
  wait(4s)
  for _ in 0..3 { stroke(tab, [vec2(-9, -10), vec2(9, -10)]) }
  tab.click("Sing")
  tab.press("up")
  expect_break(tab, 5s)
  pick(tab, "Swan")
  expect trial(tab, 3) == third_trial and has_scratches_pictured(tab, 3)
  expect is_near(pictured(tab, 3, "crack"), -1.5, -10)
}

test "a student breaks a goblet bare, puttied and scratched, and goes back over the trials" {
  set_time_limit(30m)
  tab = open_stage()
  first_shards = break_bare_goblet(tab)
  break_puttied_goblet(tab)
  break_scratched_goblet(tab)
  expect trial(tab, 1) == first_trial + [first_shards]
  expect titles(tab) == ["Trial 3 · Goblet", "Trial 2 · Goblet", "Trial 1 · Goblet"]
}

test "N and Escape open and close the notebook, and the arrows only sing from outside it" {
  set_time_limit(5m)
  tab = open_stage()
  slide_to(tab, 54)
  for closer in ["n", "escape"] {
    tab.press("n")
    expect tab.is_focused(css("#trials")) and tab.attribute("Notebook", "aria-expanded") == "true"
    tab.press("right")
    tab.press(closer)
    expect not tab.is_visible("Trials") and tab.is_focused(css("canvas"))
  }

  wait(1s)
  expect headline(tab).starts_with("F♯3")

  // A click leaves the keys with the stage.
  for target in [Text("Notebook"), css("#trials")] {
    tab.click(target)
    tab.press("right")
  }

  wait(1s)
  expect headline(tab).starts_with("G3 · 196 Hz")
  tab.click("Shelf")
  tab.press("escape")
  expect tab.is_visible("Trials")
}
