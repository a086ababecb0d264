// Naming a drawing on the page.
import shading { vec2 }
import test_tabs { BoundingBox, BrowserTab, becomes_true, css, role, wait }
import ./keys { commands }
import ./rules/pitch
import ./typist { Scene, chord_of, expect_key_to_work }
import ./visitor {
  choose, color_at, comparison, expect_break, headline, holds, is_resting, look, make_fragile,
  open_stage, press_until_focused, sing_out_on, slide_on_keys_to, slide_to, stroke, titles,
}

with test_tabs

const ready_made: List<Text> = ["Goblet", "Swan", "Snowflake", "Stag", "Heart", "Tuning fork"]

// What the Shelf lists after the six glasses.
fn shelf(tab: BrowserTab) -> List<Text> {
  tab.click("Shelf")
  items = tab.texts(role(:menuitem))
  tab.press("escape")
  expect items[..6] == ready_made
  items[6..]
}

fn is_box_open(tab: BrowserTab) -> Bool { tab.is_visible(role(:dialog, "Rename this drawing")) }

fn rename(tab: BrowserTab, name: Str) {
  choose(tab, "Rename")
  tab.type("Name", name)
  tab.click("Save")
  expect not is_box_open(tab)
}

// Tries a name in the box that's open, and gives the reason why it's refused.
fn refusal_of(tab: BrowserTab, name: Str) -> Text {
  tab.type("Name", name)
  expect tab.count(role(:alert)) == 0
  tab.click("Save")
  expect is_box_open(tab) and tab.value("Name") == name and tab.is_focused("Name")
  tab.texts(role(:alert)).join("")
}

// It's the strongest note of the rod that `draw_rod` draws.
const rod_note = pitch.from_hertz(963.0)

fn draw_rod(tab: BrowserTab) {
  tab.click("Draw")
  wait(200ms)
  stroke(tab, [vec2(0, -2), vec2(0, -60)])
}

fn cool(tab: BrowserTab) {
  tab.click("Cool it")
  wait(200ms)
}

fn open_with_rod() -> BrowserTab {
  tab = open_stage()
  draw_rod(tab)
  cool(tab)
  tab
}

// The second cell of each trial's line.
fn copied_names(tab: BrowserTab) -> List<Text> {
  tab.click("Copy")
  wait(200ms)
  (tab.copied() else "").lines()[1..].map(line => Text(line.split('\t').list()[1]))
}

fn name_first_drawing(tab: BrowserTab) {
  choose(tab, "Goblet")
  expect shelf(tab) == []
  draw_rod(tab)
  expect shelf(tab) == []
  cool(tab)
  expect shelf(tab) == ["Drawing 1", "Rename"]

  // It's all selected, so the first key replaces it.
  choose(tab, "Rename")
  expect tab.value("Name") == "Drawing 1"
  tab.press("x")
  expect tab.value("Name") == "x"
  tab.type("Name", "  Tall   rod ")
  tab.press("enter")
  expect not is_box_open(tab) and shelf(tab) == ["Tall rod", "Rename"]
}

fn has_putty(tab: BrowserTab) -> Bool {
  look(tab)
  color_at(tab, 0, -55).r > color_at(tab, 0, -55).b + 40
}

fn rename_puttied_rod(tab: BrowserTab) {
  for note in 37..=107 by 2 {
    slide_on_keys_to(tab, F32(note))
    wait(400ms)
  }

  expect headline(tab).ends_with("4 of 4 notes found") and not has_putty(tab)
  tab.click("Putty")
  stroke(tab, [vec2(0, -55)])
  choose(tab, "Rename")
  expect tab.value("Name") == "Tall rod"
  tab.type("Name", "Post")
  tab.press("escape")
  expect not is_box_open(tab) and shelf(tab) == ["Tall rod", "Rename"]
  for name in [Text("TALL ROD"), "Tall rod"] {
    rename(tab, name)
    expect shelf(tab) == [name, "Rename"]
  }

  wait(1s)
  expect headline(tab).ends_with("4 of 4 notes found") and has_putty(tab)
}

const taken = "Another glass on the Shelf has that name."
const reserved = "“Drawing” and a number is kept for the drawing that begins with that name."

fn try_odd_names(tab: BrowserTab) {
  choose(tab, "Rename")
  for name in ["", "   "] { expect refusal_of(tab, name) == "Type a name for it." }
  for name in ["swan", "Tuning  Fork"] { expect refusal_of(tab, name) == taken }
  expect refusal_of(tab, "drawing 2") == reserved
  expect refusal_of(tab, "abcdefghijklmnopqrstuvwxy") == "A name can have at most 24 characters."
  tab.click("Cancel")
  expect not is_box_open(tab) and shelf(tab) == ["Tall rod", "Rename"]

  accepted: List<Text> = [
    "abcdefghijklmnopqrstuvwx", "Drawing 1", "Drawing board", "<b>Zoë's</b> rod", "Tall rod",
  ]
  for name in accepted {
    rename(tab, name)
    expect shelf(tab) == [name, "Rename"]
  }
}

fn name_second_drawing(tab: BrowserTab) {
  choose(tab, "Tall rod")
  expect shelf(tab) == ["Tall rod"]
  cool(tab)
  expect shelf(tab) == ["Tall rod", "Rename"]
  choose(tab, "Tall rod")
  stroke(tab, [vec2(0, -40), vec2(20, -55)])
  cool(tab)
  expect shelf(tab) == ["Tall rod", "Drawing 2", "Rename"]

  choose(tab, "Rename")
  expect tab.value("Name") == "Drawing 2" and tab.count(role(:alert)) == 0
  expect refusal_of(tab, "tall rod") == taken and refusal_of(tab, "Drawing 1") == reserved
  tab.type("Name", "Rod with a branch")
  tab.press("enter")
  expect shelf(tab) == ["Tall rod", "Rod with a branch", "Rename"]
}

fn break_named_rod(tab: BrowserTab) {
  choose(tab, "Tall rod")
  cool(tab)
  sing_out_on(tab, rod_note)
  tab.click("Notebook")
  tab.click("Compare trial 1")
  expect titles(tab) == ["Trial 1 · Tall rod"] and copied_names(tab) == ["Tall rod"]
  expect comparison(tab) == ["Comparing trial 1 · Tall rod"]
  choose(tab, "Swan")
  expect shelf(tab) == ["Tall rod", "Rod with a branch"]
  tab.click("Set up again: trial 1")
  wait(200ms)
  expect shelf(tab) == ["Tall rod", "Rod with a branch", "Rename"]
}

// Whether it shows, and neither it nor what's in it runs off the side of a phone.
fn fits_phone(tab: BrowserTab, selector: Str) -> Bool {
  phone = BoundingBox { x: 0.0, y: 0.0, width: 390.0, height: 800.0 }
  tab.is_visible(css(selector))
    and not tab.overflows_horizontally(css(selector))
    and tab.bounding_boxes(css("{selector}, {selector} :not(svg *)")).all(box => holds(phone, box))
}

fn name_branch_on_phone(tab: BrowserTab) {
  choose(tab, "Rod with a branch")
  cool(tab)
  slide_on_keys_to(tab, 75.5)
  tab.resize(390, 800)
  wait(2s)
  expect headline(tab).starts_with("E5 · 640 Hz")

  wide = "W".repeat(24)
  open_box_by_keys(tab, "enter")
  for _ in 0..25 { tab.press("W") }
  tab.press("enter")
  expect tab.count(role(:alert)) == 1 and fits_phone(tab, "dialog")
  tab.press("backspace")
  expect tab.value("Name") == wide and fits_phone(tab, "dialog")
  tab.press("enter")
  tab.press("right")
  wait(2s)
  expect headline(tab).starts_with("E5 · 659 Hz")

  tab.press("up")
  expect_break(tab, 5s)
  tab.click("Compare trial 2")
  expect titles(tab) == ["Trial 2 · {wide}", "Trial 1 · Tall rod"] and fits_phone(tab, "#trials")
  tab.click("Close the notebook")
  expect comparison(tab) == ["Comparing trial 2 · {wide}"] and fits_phone(tab, ".compared")
  tab.click("Shelf")
  expect tab.is_visible(wide) and fits_phone(tab, "[role=menu]")
}

test "a student names two drawings, and breaks them" {
  set_time_limit(15m)
  tab = open_stage()
  name_first_drawing(tab)
  rename_puttied_rod(tab)
  try_odd_names(tab)
  name_second_drawing(tab)
  break_named_rod(tab)
  name_branch_on_phone(tab)

  tab.resize(800, 500)
  tab.reload()
  tab.set_gpu_drawing(false)
  wait(300ms)
  draw_rod(tab)
  cool(tab)
  expect shelf(tab) == ["Drawing 1", "Rename"]
}

test "renaming a broken drawing leaves its trial as it was, and the next has the new name" {
  set_time_limit(10m)
  tab = open_with_rod()
  sing_out_on(tab, rod_note)
  tab.click("Notebook")
  tab.click("Compare trial 1")
  rename(tab, "Post")
  expect headline(tab).ends_with("Hz breaks it")
  expect becomes_true(10s, () => tab.is_visible("Reassemble"))
  rename(tab, "6\" post")
  wait(200ms)
  expect tab.is_visible("Reassemble") and titles(tab) == ["Trial 1 · Drawing 1"]
  expect comparison(tab) == ["Comparing trial 1 · Drawing 1"]

  tab.click("Set up again: trial 1")
  tab.press("up")
  expect_break(tab, 5s)
  expect shelf(tab) == ["6\" post", "Rename"]
  expect titles(tab) == ["Trial 2 · 6\" post", "Trial 1 · Drawing 1"]
  expect copied_names(tab) == ["Drawing 1", "6\" post"]
}

// Only keys are used, from wherever the focus is.
fn open_box_by_keys(tab: BrowserTab, key: Str) {
  press_until_focused(tab, "tab", "Shelf")
  tab.press("down")
  tab.press("end")
  tab.press(key)
  expect is_box_open(tab) and tab.is_focused("Name")
}

type Exit = enter | escape | save | cancel | outside

fn leave_box(tab: BrowserTab, exit: Exit) {
  match exit {
    :enter | :escape => tab.press(exit.name)
    :save => tab.click("Save")
    :cancel => {
      press_until_focused(tab, "tab", "Cancel")
      tab.press("space")
    }
    :outside => {
      tab.point_at(role(:dialog), -40.0, 40.0)
      tab.pointer_down()
      tab.pointer_up()
    }
  }

  expect not is_box_open(tab) and tab.is_focused(css("canvas"))
}

// Trial 1 is the rod, which is whole again, and she rests on its strongest note.
fn open_with_rod_set_up() -> BrowserTab {
  tab = open_with_rod()
  sing_out_on(tab, rod_note)
  tab.click("Notebook")
  tab.click("Set up again: trial 1")
  wait(200ms)
  tab
}

test "only Save and Enter rename it, and any way out of the box leaves her resting" {
  set_time_limit(10m)
  tab = open_with_rod_set_up()
  for exit in Exit.all {
    [before, _] = shelf(tab) else panic("it lists the drawing, and Rename")
    choose(tab, "Rename")
    tab.type("Name", exit.name)
    leave_box(tab, exit)
    wait(200ms)
    expect shelf(tab)[0] == if exit is :enter | :save { Text(exit.name) } else { before }
    expect is_resting(tab)
  }
}

test "straight after the box is closed, every key does what Help says" {
  set_time_limit(20m)
  (tab, exit) = (open_with_rod_set_up(), each(Exit.enter, :escape))
  resting = Scene {
    note: rod_note,
    headline: headline(tab),
    is_resting: true,
    has_notebook_open: true,
  }

  for command in commands {
    tab.click("Set up again: trial 1")
    wait(200ms)
    choose(tab, "Rename")
    leave_box(tab, exit)
    expect_key_to_work(tab, command, resting)
  }
}

test "keys in the Shelf's menu and in the box don't reach the stage or the notebook" {
  set_time_limit(10m)
  tab = open_with_rod_set_up()
  resting = headline(tab)
  for key in ["enter", "space"] {
    open_box_by_keys(tab, key)
    expect tab.value("Name") == "Drawing 1"
    for target in ["Name", "Cancel"] {
      for command in commands { tab.press_in(target, chord_of(command)) }
    }

    tab.press("escape")
  }

  // These letters find items, and D would otherwise open a drawing.
  for (key, item) in [("d", "Drawing 1"), ("r", "Rename")] {
    tab.press_in("Shelf", "down")
    tab.press(key)
    expect tab.is_focused(item)
    tab.press("escape")
  }

  wait(2s)
  expect headline(tab) == resting and is_resting(tab) and tab.is_visible("Trials")
  expect tab.attribute("Sing", "aria-pressed") == "true" and shelf(tab) == ["Drawing 1", "Rename"]
}

test "a scratched drawing is renamed as it is, even while the GPU is away" {
  set_time_limit(10m)
  tab = open_with_rod_set_up()
  make_fragile(tab)
  expect_break(tab, 5s)
  tab.click("Set up again: trial 2")
  rename(tab, "Post")
  wait(2s)
  expect is_resting(tab) and shelf(tab) == ["Post", "Rename"]

  tab.lose_gpu(missing_for: 1s)
  wait(500ms)
  rename(tab, "Pole")
  expect shelf(tab) == ["Pole", "Rename"]
  wait(4s)
  expect is_resting(tab) and tab.is_enabled("Polish")
}

test "if Watch moves on while the box is open, the name still goes to its own drawing" {
  set_time_limit(15m)
  tab = open_with_rod()
  tab.click("Watch")
  choose(tab, "Rename")
  tab.type("Name", "Post")
  expect becomes_true(90s, () => headline(tab).ends_with("of 8 notes found"))
  tab.press("enter")
  expect shelf(tab) == ["Post"] and tab.attribute("Watch", "aria-pressed") == "true"
}

test "on a touch phone, Rename is reached past 20 drawings, and the widest name fits the Shelf" {
  set_time_limit(10m)
  tab = open_stage(has_touch_screen: true)
  for i in 0..20 {
    tab.click("Draw")
    wait(200ms)
    stroke(tab, [vec2(F32(i), -2), vec2(0, -60)])
    cool(tab)
  }

  tab.resize(390, 800)
  for target in ["Shelf", "Rename"] { tab.tap(target) }
  expect tab.value("Name") == "Drawing 20"
  tab.paste("Name", "W ".repeat(50_000))
  tab.tap("Save")
  expect tab.count(role(:alert)) == 1 and fits_phone(tab, "dialog")

  wide = "⸻".repeat(12) + "W".repeat(12)
  tab.type("Name", wide)
  tab.tap("Save")
  expect shelf(tab)[18..] == ["Drawing 19", wide, "Rename"]
  tab.tap("Shelf")
  expect not tab.overflows_horizontally(role(:menu))
  expect tab.bounding_boxes(role(:menuitem)).all(box => 0.0 <= box.x <= 390.0 - box.width)
}

test "Help says where Rename is" {
  set_time_limit(5m)
  tab = open_stage()
  tab.click("Help")
  expect tab.has_text(css("dialog"), "Rename, at the end of the Shelf, gives it a name.")
}
