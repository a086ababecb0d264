import shading { vec2 }
import test_tabs { BrowserTab, becomes_true, css, open_tab, wait }
import ./camera { Camera }
import ./rules/ornaments { Ornament }
import ./rules/pen { closed }
import ./rules/piece { Piece }
import ./rules/pitch
import ./rules/shapes { Shape }
import ./visitor {
  advice, breaking_note, choose, color_at, colors_along, expect_break, headline, is_brass,
  is_glassy, is_red, is_vivid, look, open_stage, pixel, reassemble, shatter, slide_to, stroke,
  window,
}

with test_tabs

test "without a GPU, the page says what it needs" {
  expect open_tab("/").is_visible("This page needs a browser that has WebGPU.")
}

test "the steps in README.md break a first glass" {
  set_time_limit(5m)
  tab = open_stage()
  choose(tab, "Goblet")
  for pixels in 400..480 {
    if headline(tab).starts_with("E5 · ") { break }
    tab.point_at(css("canvas"), F64(pixels), 250.0)
    wait(100ms)
  }

  expect headline(tab).starts_with("E5 · ")
  expect advice(tab).starts_with("This is a note that breaks it.")
  tab.pointer_down()
  expect_break(tab, 5s)
  tab.pointer_up()
  reassemble(tab)
  expect headline(tab).starts_with("The first crack began in unscratched glass, on E5")
}

test "the singer is dark against a red glow, and her song crosses the air" {
  set_time_limit(5m)
  tab = open_stage()
  look(tab)
  expect color_at(tab, -72, -54).r < 40 and color_at(tab, -82, -36).r > 60
  silent = List.filled_by(12, i => color_at(tab, F32(i) - 52, -45).r)

  wait(3s)
  look(tab)
  gains = List.filled_by(12, i => color_at(tab, F32(i) - 52, -45).r - silent[i])
  expect gains.any(gain => gain > 25) and gains.any(gain => gain < 12)
}

test "the goblet stands on brass, is mirrored in the lid, and shows colors when it rings" {
  set_time_limit(5m)
  tab = open_stage()
  slide_to(tab, 56)
  wait(2s)
  look(tab)
  (stem, bowl) =
    (colors_along(tab, vec2(1, -8), vec2(1, -28)), colors_along(tab, vec2(-8, -48), vec2(8, -48)))
  expect stem.count(is_glassy) > 10 and not stem.any(is_vivid)
  expect not bowl.any(is_glassy)
  expect is_brass(color_at(tab, 7, -0.8))
  expect color_at(tab, 8, 4).g > color_at(tab, 28, 4).g + 10

  slide_to(tab, breaking_note())
  wait(3s)
  look(tab)
  expect colors_along(tab, vec2(1, -6), vec2(1, -14)).any(is_vivid)
}

test "singing out on the right note leaves shards on the lid, which can be put back" {
  set_time_limit(20m)
  tab = open_stage()
  look(tab)
  expect colors_along(tab, vec2(14, -48), vec2(24, -48)).any(is_glassy)
  expect not colors_along(tab, vec2(19, -1.2), vec2(42, -1.2)).any(is_glassy)

  shatter(tab)
  look(tab)
  expect not colors_along(tab, vec2(14, -48), vec2(24, -48)).any(is_glassy)
  expect colors_along(tab, vec2(19, -1.2), vec2(42, -1.2)).any(is_glassy)

  // Faint dots show where the bowl belongs.
  dots = colors_along(tab, vec2(-14, -37), vec2(-10, -33)).map(color => color.g).sorted()
  expect dots[15] > dots[0] + 15
  specks = Piece.new(Shape.goblet.outline()).lattice.specks.size
  expect headline(tab).starts_with("{specks.with_commas()} specks in ")

  tab.click("Reassemble")
  wait(4s)
  look(tab)
  expect colors_along(tab, vec2(14, -48), vec2(24, -48)).any(is_glassy)
  expect not colors_along(tab, vec2(19, -1.2), vec2(42, -1.2)).any(is_glassy)
  expect headline(tab).starts_with("The first crack began in unscratched glass, on E5")
  expect advice(tab).starts_with("The marked bond was stretched by 4.")
  expect advice(tab).ends_with("and could bear 4.00%.")
}

test "her key lights up, and a peak rises above it once she has lingered on a note" {
  set_time_limit(5m)
  tab = open_stage()
  x = pitch.share_of(breaking_note())
  (key, peak) = (vec2(x, 0.99) * window, vec2(x, 0.9) * window)
  look(tab)
  expect pixel(tab, key).b < 110 and pixel(tab, peak + vec2(3, 0)).b < 60

  slide_to(tab, breaking_note())
  wait(2s)
  look(tab)
  expect pixel(tab, key).b > 170 and pixel(tab, peak + vec2(3, 0)).b > 100
}

test "the page names her pitch, and the notes that she has found" {
  set_time_limit(5m)
  tab = open_stage()
  slide_to(tab, 54)
  wait(2s)
  expect headline(tab) == "F♯3 · 185 Hz · 0 of 8 notes found"
  expect tab.count(css(".notes li")) == 0

  slide_to(tab, breaking_note())
  wait(2s)
  expect headline(tab).ends_with("Hz · 1 of 8 notes found")
  expect advice(tab) == "This is a note that breaks it. Press and hold, and she'll sing out."
  expect tab.texts(css(".notes .breaks-it")) == ["E5"]
}

test "a scratch and a dab show where they were put, until they're polished off" {
  set_time_limit(5m)
  tab = open_stage()
  expect tab.is_disabled("Polish")
  tab.click("Scratch")
  stroke(tab, [vec2(-9, -31), vec2(9, -31)])
  tab.press("p")
  stroke(tab, [vec2(19, -50)])
  wait(1s)
  look(tab)
  expect color_at(tab, 1, -31).r > 150 and color_at(tab, 1, -33).r < 110
  expect color_at(tab, 19, -50).r > color_at(tab, 19, -50).b + 40

  tab.click("Polish")
  look(tab)
  expect color_at(tab, 1, -31).r < 110
  expect color_at(tab, 19, -50).r < color_at(tab, 19, -50).b
}

test "a glass from the shelf takes the goblet's place, and outlasts a lost GPU" {
  set_time_limit(5m)
  tab = open_stage()
  tab.click("Shelf")
  tab.click("Snowflake")
  wait(200ms)
  tab.lose_gpu(missing_for: 1s)
  wait(3s)
  look(tab)
  expect colors_along(tab, vec2(-4, -63), vec2(4, -63)).any(is_glassy)
  expect not colors_along(tab, vec2(13, -66), vec2(21, -66)).any(is_glassy)
}

test "the page carries on after the GPU has gone and come back while the tab was hidden" {
  set_time_limit(5m)
  tab = open_stage()
  tab.hide()
  tab.lose_gpu(missing_for: 1s)
  wait(5s)
  tab.show()
  slide_to(tab, 54)
  wait(2s)
  look(tab)
  expect headline(tab).starts_with("F♯3")
  expect colors_along(tab, vec2(14, -48), vec2(24, -48)).any(is_glassy)
}

test "she stops singing out when the pointer is let go while the GPU is away" {
  set_time_limit(5m)
  tab = open_stage()
  slide_to(tab, 54)
  tab.pointer_down()
  wait(300ms)
  tab.lose_gpu(missing_for: 1s)
  wait(300ms)
  tab.pointer_up()
  wait(3s)
  slide_to(tab, breaking_note())
  wait(4s)
  expect headline(tab).ends_with("Hz · 1 of 8 notes found")
}

// Takes the GPU away while the pointer is down. Moment 0 is just before it goes, 1 is while it's
// away, and 2 is after it's back.
fn sit_through_outage(tab: BrowserTab, hidden_at: Int, shown_at: Int, let_go_at: Int) {
  tab.pointer_down()
  for moment in 0..=2 {
    wait(if moment == 2 { 3s } else { 200ms })
    if moment == let_go_at { tab.pointer_up() }
    if moment == hidden_at { tab.hide() }
    if moment == shown_at { tab.show() }
    if moment == 0 { tab.lose_gpu(missing_for: 1s) }
  }
}

test "whenever the tab is hidden or the pointer let go, a lost GPU changes nothing" {
  set_time_limit(20m)
  tab = open_stage()
  for hidden_at in 0..=2 {
    for shown_at in hidden_at..=2 {
      for let_go_at in 0..=2 {
        // Nobody can reach a hidden tab.
        if hidden_at < let_go_at <= shown_at { continue }
        slide_to(tab, 54)
        sit_through_outage(tab, hidden_at, shown_at, let_go_at)
        wait(200ms)
        slide_to(tab, breaking_note())
        wait(3s)

        // She follows the pointer, and only hums, so the glass is still whole.
        expect headline(tab).starts_with("E5 · 651 Hz · ")
          and headline(tab).ends_with("notes found")
      }
    }
  }

  slide_to(tab, 54)
  wait(3s)
  look(tab)
  expect colors_along(tab, vec2(14, -48), vec2(24, -48)).any(is_glassy)
}

test "the origin is marked on the scratch, and the cracks can be traced from it" {
  set_time_limit(20m)
  tab = open_stage()
  tab.click("Scratch")
  stroke(tab, [vec2(25, -50), vec2(19.5, -50), vec2(25, -50)])
  tab.click("Sing")
  shatter(tab)
  look(tab)

  // The scratch has fallen with its shards.
  expect colors_along(tab, vec2(19, -50), vec2(22, -50)).all(color => color.r < 130)
  tab.press("r")
  wait(4s)
  expect headline(tab).starts_with("The first crack began at a scratch")

  tab.type("Trace the cracks", "1")
  look(tab)
  expect tab.texts(css(".count"))[0].starts_with("Bond 1 of ")
  expect colors_along(tab, vec2(22.5, -50), vec2(25, -50)).any(is_red)
  expect not colors_along(tab, vec2(-22.5, -50), vec2(-25, -50)).any(is_red)
  untraced = colors_along(tab, vec2(0, -6), vec2(0, -14))

  tab.type("Trace the cracks", tab.attribute("Trace the cracks", "max") else "")
  look(tab)
  traced = colors_along(tab, vec2(0, -6), vec2(0, -14))
  expect List
    .filled_by(16, i => traced[i].r + traced[i].b - untraced[i].r - untraced[i].b)
    .any(gain => gain > 100)

  tab.click("Melt it whole")
  slide_to(tab, 56)
  wait(2s)
  look(tab)
  expect headline(tab).ends_with("notes found")
  expect not colors_along(tab, vec2(22.5, -50), vec2(25, -50)).any(is_red)
}

test "a drawing glows where the pen went and in the mirror, and cools into glass" {
  set_time_limit(5m)
  tab = open_stage()
  tab.click("Draw")
  wait(200ms)
  expect headline(tab) == "Draw in molten glass" and tab.is_disabled("Cool it")
  tab.click("Mirror")
  stroke(tab, [vec2(0, -66), vec2(36, -66), vec2(0, -4)])
  look(tab)
  expect color_at(tab, 18, -35).r > 230 and color_at(tab, -18, -35).r > 230
  expect not is_glassy(color_at(tab, 2, -16))

  // Solid glass is too clear for `is_glassy`, so it's compared with the air that was there.
  air = colors_along(tab, vec2(-14, -57), vec2(14, -57))
  tab.click("Cool it")
  wait(3s)
  look(tab)
  for i, color in colors_along(tab, vec2(-14, -57), vec2(14, -57)) { expect color.g > air[i].g }

  // The specks and springs stand out from the glass between them. The line crosses their rows.
  mesh = colors_along(tab, vec2(-12, -52), vec2(-12, -48)).map(color => color.r).sorted()
  expect mesh[15] > mesh[0] + 15
  expect not colors_along(tab, vec2(20, -20), vec2(40, -20)).any(is_glassy)
}

test "a drawing can be had back from the shelf, after Watch or another glass has taken its place" {
  set_time_limit(5m)
  tab = open_stage()
  tab.click("Draw")
  wait(200ms)
  stroke(tab, [vec2(30, -66), vec2(30, -4)])
  tab.click("Watch")
  wait(500ms)
  expect headline(tab).ends_with("notes found")

  tab.click("Draw")
  wait(200ms)
  expect tab.is_disabled("Cool it")
  stroke(tab, [vec2(-30, -66), vec2(-30, -4)])
  tab.click("Cool it")
  tab.click("Shelf")
  tab.click("Swan")
  wait(200ms)

  for (name, x) in [("Drawing 1", F32(30)), ("Drawing 2", F32(-30))] {
    tab.click("Shelf")
    tab.click(name)
    look(tab)
    expect color_at(tab, x, -35).r > 230 and color_at(tab, -x, -35).r < 150
  }

  // One that's put back unchanged isn't listed twice.
  tab.click("Cool it")
  wait(200ms)
  tab.click("Shelf")
  expect tab.is_visible("Drawing 2") and not tab.is_visible("Drawing 3")
}

test "a drawn star falls in many shards, and its cracks are traced through its body" {
  set_time_limit(20m)
  tab = open_stage()
  tab.click("Draw")
  wait(200ms)
  stroke(tab, closed(Ornament.star.corners()))
  tab.click("Cool it")
  slide_to(tab, 55)
  tab.pointer_down()
  expect becomes_true(9s, () => headline(tab) == "G3 · 196 Hz breaks it")
  tab.pointer_up()
  wait(7s)
  shards = headline(tab).cut_text(" specks in ").1?.strip_suffix(" shards")?.to_int()
  expect shards is some(count) and count >= 12

  tab.click("Reassemble")
  wait(6s)
  expect headline(tab).starts_with("The first crack began in unscratched glass, on G3")
  tab.type("Trace the cracks", "1")
  look(tab)
  expect not is_vivid_across_middle(tab)
  tab.type("Trace the cracks", tab.attribute("Trace the cracks", "max") else "")
  look(tab)
  expect is_vivid_across_middle(tab)
}

test "the page counts eight notes on a comb under 48 presses of putty" {
  set_time_limit(10m)
  tab = open_stage()
  tab.click("Draw")
  wait(200ms)
  tab.click("Mirror")
  stroke(tab, [vec2(0, -4), vec2(0, -70)])
  stroke(tab, [vec2(0, -70), vec2(42, -70)])
  rods: List<F32> = [42, 35, 28, 21, 14, 7]
  for x in rods { stroke(tab, [vec2(x, -70), vec2(x, -8)]) }
  tab.click("Cool it")
  wait(200ms)
  tab.click("Putty")
  for x in rods + rods.map(it => -it) {
    for _ in 0..4 { stroke(tab, [vec2(x, -10)]) }
    wait(200ms)
  }

  expect tab.is_enabled("Polish") and headline(tab).ends_with(" of 8 notes found")
}

// A crack is thin, so this looks at short stretches.
fn is_vivid_across_middle(tab: BrowserTab) -> Bool {
  starts: List<F32> = [-10, -5, 0, 5]
  starts.any(x => colors_along(tab, vec2(x, -28), vec2(x + 5, -28)).any(is_vivid))
}

test "the first crack flares, and the page counts the bonds that break" {
  set_time_limit(5m)
  tab = open_stage()
  tab.click("Scratch")
  stroke(tab, [vec2(-9, -22), vec2(9, -22), vec2(-9, -22), vec2(9, -22)])
  tab.click("Sing")
  slide_to(tab, breaking_note())
  expect becomes_true(5s, () => headline(tab).ends_with("Hz breaks it"))
  look(tab)
  expect advice(tab).starts_with("Slow motion: ") and advice(tab).ends_with("bonds broken so far.")
  expect colors_along(tab, vec2(0, -19), vec2(0, -29)).count(color => color.g > 200) >= 3
}

test "the keys that Help lists can break the goblet" {
  set_time_limit(5m)
  tab = open_stage()
  slide_to(tab, 74)
  tab.click("Help")
  expect tab.is_visible("Sing higher")
  tab.click("Close")
  for _ in 0..4 { tab.press("right") }
  wait(2s)
  expect headline(tab).starts_with("E5 · 659 Hz · ")
  tab.press("up")
  wait(3s)
  expect headline(tab) == "E5 · 659 Hz breaks it"
}

test "she sings by herself until the pointer moves, and again when she's asked to" {
  set_time_limit(5m)
  tab = open_stage()
  wait(4s)
  expect headline(tab).ends_with("1 of 8 notes found")
    and advice(tab).starts_with("She's warming up.")
  slide_to(tab, 54)
  wait(1s)
  expect headline(tab).starts_with("F♯3")

  tab.click("Watch")
  slide_to(tab, 100)
  wait(3s)
  expect headline(tab).starts_with("A♭2") and advice(tab).starts_with("She's hunting by herself.")
}

test "a second finger doesn't take the pitch from the first" {
  set_time_limit(5m)
  tab = open_stage()
  tab.finger_down(css("canvas"), 200.0, 300.0)
  tab.finger_down(css("canvas"), 600.0, 300.0, finger: 2)
  tab.finger_move(css("canvas"), 700.0, 300.0, finger: 2)
  wait(1s)
  expect headline(tab).starts_with("F♯3")
}

test "a finger makes her sing out until it's lifted, as Help says" {
  set_time_limit(5m)
  tab = open_stage()
  tab.click("Help")
  expect tab.has_text(
    css("dialog"),
    "A finger on the stage makes her sing out, and she hums on that pitch once it's lifted.",
  )
  tab.press("escape")

  x = F64(pitch.share_of(breaking_note()) * window.x)
  tab.finger_down(css("canvas"), x, 300.0)
  tab.finger_up()
  wait(4s)
  expect headline(tab) == "E5 · 651 Hz · 1 of 8 notes found"
  tab.finger_down(css("canvas"), x, 300.0)
  wait(3s)
  expect headline(tab) == "E5 · 651 Hz breaks it"
}

fn keys_shown(tab: BrowserTab) -> List<Text> { tab.texts(css(".key b")) }

test "the strain's colors and the traced cracks' each have a key, just while they show" {
  set_time_limit(10m)
  tab = open_stage()
  tab.click("Scratch")
  wait(4s)
  expect keys_shown(tab) == []

  tab.click("Sing")
  slide_to(tab, breaking_note())
  wait(1s)
  expect keys_shown(tab) == ["Strain"] and tab.texts(css(".key span")) == ["low", "high"]
  tab.click("Draw")
  wait(200ms)
  expect keys_shown(tab) == []

  tab.click("Cancel")
  tab.press("up")
  wait(3s)
  expect headline(tab).ends_with("breaks it") and keys_shown(tab) == ["Strain"]
  wait(6s)
  expect tab.is_visible("Reassemble") and keys_shown(tab) == []

  tab.click("Reassemble")
  wait(4s)
  expect keys_shown(tab) == ["Cracks"] and tab.texts(css(".key span")) == ["first", "last"]
  tab.click("Melt it whole")
  wait(200ms)
  expect keys_shown(tab) == []
}

test "the pitch line stops below a note's label, and on a phone no label touches the edge" {
  set_time_limit(5m)
  tab = open_stage()
  slide_to(tab, 106.8)
  wait(2s)
  look(tab)
  expect tab.texts(css(".notes li")) == ["B7"]
  (label, x) = (tab.bounding_box(css(".notes li")), pitch.share_of(106.8) * window.x)
  expect label.x < F64(x) < label.x + label.width
  expect pixel(tab, vec2(x, 452)).r > 120
  for row in 0..label.height.to_int_clamped() {
    expect pixel(tab, vec2(x, F32(label.y) + F32(row))).r < 50
  }

  tab.resize(390, 800)
  narrow = tab.bounding_box(css(".notes li"))
  expect 370.0 < narrow.x and narrow.x + narrow.width < 386.0
}

test "on an upright phone her face is in the picture" {
  set_time_limit(5m)
  tab = open_stage()
  tab.resize(390, 800)
  look(tab)
  camera = Camera { aspect: 390.0 / 800.0 }
  [brow, air] = [vec2(-66, -56), vec2(-54, -58)].map(
    at => pixel(tab, camera.place_of(at) * vec2(390, 800))
  ) else panic("there are two")
  expect brow.r < 40 and air.r > 50
}
