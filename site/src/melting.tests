// What the page does after a melt.
import shading { vec2 }
import test_tabs { BrowserTab, becomes_true, wait }
import ./visitor { advice, headline, open_stage, slide_to, stroke }

with test_tabs

const e5: F32 = 76

fn scratch_stem(tab: BrowserTab) { stroke(tab, [vec2(-9, -10), vec2(9, -10)]) }

fn is_whole(tab: BrowserTab) -> Bool { headline(tab).ends_with("notes found") }
fn is_resting(tab: BrowserTab) -> Bool { advice(tab).starts_with("She's resting.") }

// It's scratched so deeply that a hum on E5 breaks it, and that's where her pitch is left.
fn open_melted_goblet() -> BrowserTab {
  tab = open_stage()
  tab.click("Scratch")
  for _ in 0..3 { scratch_stem(tab) }
  tab.click("Sing")
  slide_to(tab, e5)
  expect becomes_true(15s, () => tab.is_visible("Reassemble"))
  tab.click("Reassemble")
  wait(4s)
  tab.click("Melt it whole")
  wait(200ms)
  tab
}

test "a melted glass waits, and the page says that she's resting" {
  set_time_limit(5m)
  tab = open_melted_goblet()
  wait(30s)
  expect headline(tab).starts_with("E5 · 659 Hz · ") and is_whole(tab)
  expect is_resting(tab)
}
