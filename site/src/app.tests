import shading { Vec2, vec2 }
import test_tabs { BrowserTab, css, open_blank_tab, open_tab, wait }
import ./camera { Camera }

with test_tabs

const window = vec2(800, 500)

// Drawing is slow without a real GPU, so it's off except in `look`.
fn open_stage() -> BrowserTab {
  tab = open_blank_tab()
  tab.add_gpu()
  tab.resize(800, 500)
  tab.visit("/")
  tab.set_gpu_drawing(false)
  tab.set_frame_rate(10)
  wait(300ms)
  tab
}

fn look(tab: BrowserTab) {
  tab.set_gpu_drawing(true)
  wait(200ms)
  tab.set_gpu_drawing(false)
}

// Where a point on the stage is in the window, while the camera is at rest.
fn on_screen(at: Vec2) -> Vec2 {
  view = Camera {}.view()
  (at - view.top_left) / view.size * window
}

data Color { r: Int, g: Int, b: Int }

fn pixel(tab: BrowserTab, place: Vec2) -> Color {
  color = tab.color_at(css("canvas"), F64(place.x), F64(place.y))
  Color { r: color.r, g: color.g, b: color.b }
}

fn color_at(tab: BrowserTab, x: F32, y: F32) -> Color { pixel(tab, on_screen(vec2(x, y))) }

test "without a GPU, the page says what it needs" {
  expect open_tab("/").is_visible("This page needs a browser that has WebGPU.")
}

test "the singer is dark against a red glow, and her song crosses the air" {
  set_time_limit(120s)
  tab = open_stage()
  look(tab)
  expect color_at(tab, -72, -54).r < 40 and color_at(tab, -82, -36).r > 60
  silent = List.filled_by(12, i => color_at(tab, F32(i) - 52, -45).r)

  wait(3s)
  look(tab)
  gains = List.filled_by(12, i => color_at(tab, F32(i) - 52, -45).r - silent[i])
  expect gains.any(gain => gain > 25) and gains.any(gain => gain < 12)
}
