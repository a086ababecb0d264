// What the page's tests do to it, and how they look at it.
import shading { Vec2, vec2 }
import test_tabs { BoundingBox, BrowserTab, becomes_true, css, open_blank_tab, wait }
import ./camera { Camera }
import ./rules/notes { most_stretching_mode }
import ./rules/piece { Piece }
import ./rules/pitch
import ./rules/shapes { Shape }

pub const window = vec2(800, 500)

// Drawing is slow without a real GPU, so it's off except in `look`.
pub fn open_stage(has_touch_screen: Bool = false) -> BrowserTab {
  tab = open_blank_tab()
  if has_touch_screen { tab.add_touch_screen() }
  tab.add_gpu()
  tab.resize(800, 500)
  tab.visit("/")
  tab.set_gpu_drawing(false)
  tab.set_frame_rate(10)
  wait(300ms)
  tab
}

pub fn look(tab: BrowserTab) {
  tab.set_gpu_drawing(true)
  wait(200ms)
  tab.set_gpu_drawing(false)
}

// Where a point on the stage is in the window, while the camera is at rest.
pub fn on_screen(at: Vec2) -> Vec2 { Camera {}.place_of(at) * window }

pub data Color { r: Int, g: Int, b: Int }

pub fn pixel(tab: BrowserTab, place: Vec2) -> Color {
  color = tab.color_at(css("canvas"), F64(place.x), F64(place.y))
  Color { r: color.r, g: color.g, b: color.b }
}

pub fn color_at(tab: BrowserTab, x: F32, y: F32) -> Color { pixel(tab, on_screen(vec2(x, y))) }

fn point_at(tab: BrowserTab, place: Vec2) {
  tab.point_at(css("canvas"), F64(place.x), F64(place.y))
}

pub fn slide_to(tab: BrowserTab, note: F32) {
  point_at(tab, vec2(pitch.share_of(note), 0.6) * window)
}

pub fn slide_on_keys_to(tab: BrowserTab, note: F32) {
  point_at(tab, vec2(pitch.share_of(note), 0.98) * window)
}

// It's the goblet's E5.
pub fn breaking_note() -> F32 {
  most_stretching_mode(Piece.new(Shape.goblet.outline())).pitch
}

// The colors at even steps from one point on the stage to another.
pub fn colors_along(tab: BrowserTab, from: Vec2, to: Vec2) -> List<Color> {
  List.filled_by(16, i => pixel(tab, on_screen(from.mix(to, F32(i) / 15))))
}

// Nothing in the hall has as much green in it as glass does.
pub fn is_glassy(color: Color) -> Bool { color.g > 70 and color.b > color.r }

pub fn is_brass(color: Color) -> Bool { color.r > color.b + 60 }

pub fn is_vivid(color: Color) -> Bool { max(color.r, color.b) > color.g + 60 }

pub fn shatter(tab: BrowserTab) {
  slide_to(tab, breaking_note())
  tab.pointer_down()
  wait(3s)
  tab.pointer_up()
  wait(15s)
}

pub fn headline(tab: BrowserTab) -> Text { tab.texts(css(".caption h2")).join("") }
pub fn advice(tab: BrowserTab) -> Text { tab.texts(css(".caption p")).join("") }

// Drags the pointer through some points on the stage.
pub fn stroke(tab: BrowserTab, points: [Vec2]) {
  point_at(tab, on_screen(points[0]))
  tab.pointer_down()
  for point in points { point_at(tab, on_screen(point)) }
  tab.pointer_up()
}

pub fn is_red(color: Color) -> Bool {
  color.r > 220 and color.r > color.g + 60 and color.r > color.b + 60
}

pub fn press_until_focused(tab: BrowserTab, key: Str, target: Str) {
  for _ in 0..20 {
    if not tab.is_focused(target) { tab.press(key) }
  }

  expect tab.is_focused(target)
}

pub fn choose(tab: BrowserTab, name: Str) {
  tab.click("Shelf")
  tab.click(name)
  wait(200ms)
}

pub fn expect_break(tab: BrowserTab, within: Duration) {
  expect becomes_true(within, () => headline(tab).ends_with("Hz breaks it"))
}

pub fn sing_out_on(tab: BrowserTab, note: F32) {
  slide_on_keys_to(tab, note)
  wait(1s)
  tab.press("up")
  expect_break(tab, 5s)
}

pub fn is_whole(tab: BrowserTab) -> Bool { headline(tab).ends_with("notes found") }

pub fn is_resting(tab: BrowserTab) -> Bool {
  is_whole(tab) and advice(tab).starts_with("She's resting.")
}

pub fn scratch_stem(tab: BrowserTab) { stroke(tab, [vec2(-9, -10), vec2(9, -10)]) }

// Scratches the stem so deeply that a hum on its note breaks it, and leaves Sing in hand.
pub fn make_fragile(tab: BrowserTab) {
  tab.click("Scratch")
  for _ in 0..3 { scratch_stem(tab) }
  tab.click("Sing")
}

// Waits for the glass to fall apart, and then for all of its shards to fly home.
pub fn reassemble(tab: BrowserTab) {
  expect becomes_true(15s, () => tab.is_visible("Reassemble"))
  tab.click("Reassemble")
  wait(4s)
  expect tab.is_visible("Melt it whole")
}

pub fn titles(tab: BrowserTab) -> List<Text> { tab.texts(css("#trials h3")) }

// What a trial says, from its title to its shards.
pub fn trial(tab: BrowserTab, number: Int) -> List<Text> {
  tab.texts(css("#trial-{number} :is(h3, p, dd)"))
}

pub fn comparison(tab: BrowserTab) -> List<Text> { tab.texts(css(".compared span")) }

pub fn holds(outer: BoundingBox, inner: BoundingBox) -> Bool {
  outer.x <= inner.x
    and inner.x + inner.width <= outer.x + outer.width
    and outer.y <= inner.y
    and inner.y + inner.height <= outer.y + outer.height
}
