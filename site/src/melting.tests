// What the page does after a melt.
import shading { vec2 }
import test_tabs { BrowserTab, css, role, wait }
import ./visitor {
  advice, colors_along, expect_break, headline, is_glassy, is_resting, is_vivid, is_whole, look,
  make_fragile, open_stage, reassemble, scratch_stem, slide_on_keys_to, slide_to,
}

with test_tabs

const e5: F32 = 76

fn stem_is_strained(tab: BrowserTab) -> Bool {
  look(tab)
  stem = colors_along(tab, vec2(1, -6), vec2(1, -28))
  expect stem.any(is_glassy) or stem.any(is_vivid)
  stem.any(is_vivid)
}

// It's fragile. She has found E5, and her pitch is left there.
fn open_melted_goblet() -> BrowserTab {
  tab = open_stage()
  slide_to(tab, e5)
  wait(2s)
  make_fragile(tab)
  slide_to(tab, e5)
  melt(tab)
  tab
}

fn melt(tab: BrowserTab) {
  reassemble(tab)
  tab.click("Melt it whole")
  wait(200ms)
}

test "a melted glass waits, and the page says that she's resting" {
  set_time_limit(5m)
  tab = open_melted_goblet()
  wait(30s)
  expect headline(tab).starts_with("E5 · 659 Hz · ") and is_whole(tab)
  expect advice(tab)
    == "She's resting. Press Sing to start her. Or slide to a note, and press the stage."
  expect not stem_is_strained(tab)
}

test "her pitch follows the pointer while she rests, and a polished glass then bears her hum" {
  set_time_limit(20m)
  tab = open_melted_goblet()
  (count, found) = (headline(tab).cut_text("Hz").1, tab.texts(css(".notes li")))
  expect found.has("E5")
  for note in 37..108 {
    slide_to(tab, F32(note))
    wait(200ms)
  }

  for note in reverse 37..108 {
    slide_on_keys_to(tab, F32(note))
    wait(200ms)
  }

  expect headline(tab).starts_with("C♯2") and is_resting(tab)
  tab.click("Polish")
  wait(200ms)
  expect tab.is_disabled("Polish") and is_resting(tab)

  // She found nothing new in her silence.
  expect headline(tab).cut_text("Hz").1 == count
  tab.click("Sing")
  slide_to(tab, e5)
  wait(30s)
  expect is_whole(tab) and stem_is_strained(tab)
  expect found.all(name => tab.texts(css(".notes li")).has(name))
}

test "she rests through a scratch and a canceled drawing, until Sing's key" {
  set_time_limit(5m)
  tab = open_melted_goblet()
  slide_to(tab, e5)
  tab.click("Scratch")
  scratch_stem(tab)
  for note in 70..=76 { slide_on_keys_to(tab, F32(note)) }
  tab.click("Draw")
  tab.click("Cancel")
  wait(10s)
  expect headline(tab).starts_with("E5 · 659 Hz · ") and is_whole(tab)
  expect advice(tab).starts_with("She's resting. Press Sing to start her. Drag across the glass")
  tab.press("v")
  expect_break(tab, 3s)
}

test "a press on the stage starts her, and so does each key that sings" {
  set_time_limit(10m)
  tab = open_melted_goblet()
  slide_to(tab, e5)
  tab.pointer_down()
  expect_break(tab, 3s)
  tab.pointer_up()

  for key in ["up", "down", "left", "right", "shift+left", "shift+right"] {
    melt(tab)
    slide_to(tab, e5)
    wait(2s)
    expect is_resting(tab)
    tab.press(key)
    expect_break(tab, 3s)
  }
}

test "the keys that open the Shelf and move through it don't start her" {
  set_time_limit(5m)
  tab = open_melted_goblet()
  for opener in ["up", "down"] {
    tab.press_in("Shelf", opener)
    expect tab.count(role(:menu)) == 1
    for key in ["down", "up", "left", "right", "v", "escape"] { tab.press(key) }
  }

  wait(3s)
  expect is_resting(tab)
}

test "she hums at a glass from the shelf, though she was resting" {
  set_time_limit(5m)
  tab = open_melted_goblet()
  tab.click("Shelf")
  tab.click("Swan")
  slide_to(tab, 54)
  wait(200ms)
  expect is_whole(tab) and not is_resting(tab)
  expect not tab.texts(css(".notes li")).has("C5")
  slide_to(tab, 72)
  wait(3s)
  expect tab.texts(css(".notes li")).has("C5")
}

test "Watch starts her, even from behind a drawing" {
  set_time_limit(10m)
  tab = open_melted_goblet()
  tab.click("Watch")
  expect_break(tab, 1m)

  // A melt ends the recital too.
  melt(tab)
  wait(3s)
  expect is_resting(tab)
  tab.click("Draw")
  tab.click("Watch")
  expect_break(tab, 1m)
}
