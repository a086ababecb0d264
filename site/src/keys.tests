// The keys do what Help says.
import shading { vec2 }
import test_tabs { BrowserTab, becomes_true, css, role, wait }
import ./typist { Scene, chord_of, expect_key_to_work }
import ./visitor {
  advice, headline, is_resting, make_fragile, open_stage, press_until_focused, reassemble,
  sing_out_on, slide_to, stroke,
}

with test_tabs

test "Up sings out straight after a pick from the Shelf" {
  set_time_limit(5m)
  tab = open_stage()
  slide_to(tab, 76)
  tab.click("Shelf")
  expect tab.count(role(:menu)) == 1
  tab.click("Goblet")
  tab.press("up")
  expect tab.count(role(:menu)) == 0
  expect becomes_true(5s, () => headline(tab) == "E5 · 659 Hz breaks it")
}

type Way = pointer | enter | space

// Unless it's by pointer, only keys are used, from wherever the focus is.
fn pick(tab: BrowserTab, item: Str, way: Way) {
  if way == :pointer {
    tab.click("Shelf")
    tab.click(item)
    return
  }

  press_until_focused(tab, "tab", "Shelf")
  tab.press(if way == :enter { "down" } else { "space" })
  press_until_focused(tab, "down", item)
  tab.press(way.name)
}

test "straight after a glass is picked in any way, every key does what Help says" {
  set_time_limit(15m)
  (tab, way) = (open_stage(), each(Way.pointer, :enter, :space))
  humming = Scene { note: 76, headline: "E5 · 659 Hz · 1 of 8 notes found" }
  for command in commands {
    pick(tab, "Swan", :pointer)
    slide_to(tab, 76)
    pick(tab, "Goblet", way)
    expect_key_to_work(tab, command, humming)
  }
}

test "straight after a drawing is picked in any way, its keys work, and none opens the menu" {
  set_time_limit(15m)
  (tab, way) = (open_stage(), each(Way.pointer, :enter, :space))
  tab.click("Draw")
  wait(200ms)
  stroke(tab, [vec2(30, -66), vec2(30, -4)])
  tab.click("Cancel")
  wait(200ms)
  for command in commands {
    pick(tab, "Drawing 1", way)
    tab.press(chord_of(command))
    expect tab.count(role(:menu)) == 0
    wait(200ms)
    match command.id {
      :send(:undo) => expect tab.is_disabled("Cool it")
      :send(:cool) => expect headline(tab).ends_with("notes found")
      else => expect tab.is_enabled("Cool it")
    }
  }
}

test "the keys reach a note that only just breaks the scratched snowflake" {
  set_time_limit(5m)
  tab = open_stage()
  pick(tab, "Snowflake", :pointer)
  tab.click("Scratch")
  stroke(tab, [vec2(0, -22), vec2(45, -22)])
  tab.click("Sing")
  slide_to(tab, 94)
  wait(2s)
  expect headline(tab).starts_with("B♭6 · 1865 Hz · ") and advice(tab).ends_with("a little higher.")

  for _ in 0..3 { tab.press("shift+right") }
  wait(2s)
  expect headline(tab).starts_with("B♭6 · 1897 Hz · ")
  expect advice(tab).starts_with("This is a note that breaks it.")
  tab.press("up")
  expect becomes_true(5s, () => headline(tab) == "B♭6 · 1897 Hz breaks it")
}

// Returns the pitch that the page then names.
fn pitch_after(tab: BrowserTab, keys: [Str]) -> Text {
  for key in keys { tab.press(key) }
  wait(2s)
  headline(tab).cut_text(" Hz").0
}

test "with Shift, Left and Right move her by a tenth of a semitone, within her range" {
  set_time_limit(5m)
  tab = open_stage()
  tab.click("Help")
  expect tab.is_visible("Sing a little higher") and tab.is_visible("Sing a little lower")
  tab.click("Close")

  slide_to(tab, 76)
  expect pitch_after(tab, []) == "E5 · 659"
  expect pitch_after(tab, ["shift+right"]) == "E5 · 663"
  expect pitch_after(tab, ["shift+left", "shift+left"]) == "E5 · 655"
  expect pitch_after(tab, ["right"]) == "E5 · 675"

  slide_to(tab, 107.8)
  expect pitch_after(tab, ["right"]) == "C8 · 4186"
  expect pitch_after(tab, ["shift+right"]) == "C8 · 4186"
  expect pitch_after(tab, ["shift+left"]) == "C8 · 4162"

  slide_to(tab, 36.2)
  expect pitch_after(tab, ["left", "shift+left", "shift+left"]) == "C2 · 65"
  expect pitch_after(tab, ["shift+right"]) == "C2 · 66"
}

test "the arrow keys don't sing while they're the slider's" {
  set_time_limit(5m)
  tab = open_stage()
  make_fragile(tab)
  sing_out_on(tab, 76)
  reassemble(tab)
  for _ in 0..2 { tab.press_in("Trace the cracks", "right") }
  tab.press("m")
  wait(2s)
  expect headline(tab).starts_with("E5 · 659 Hz · ") and is_resting(tab)
}
