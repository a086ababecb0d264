// The part of the stage that the window shows.
import shading { Camera2d, Vec2, mix, vec2 }

// Unless it has zoomed, the camera always takes in this much, from behind the singer's ear to
// beyond the widest glass. The glass is in the middle if there's room for that.
const stage_left: F32 = -75
const stage_size = vec2(124, 116)
const stage_center = vec2(0, -31)

// `aspect` is the window's width over its height.
pub data Camera { aspect: F32 = 1.6, center: Vec2 = stage_center, zoom: F32 = 1 }

pub fn Camera.view(self) -> Camera2d {
  height = max(stage_size.y, stage_size.x / @aspect) / @zoom
  size = vec2(height * @aspect, height)
  toward_singer = vec2(min(stage_left / @zoom + size.x / 2, 0), 0)
  Camera2d { top_left: @center + toward_singer - size / 2, size }
}

// `place` runs from (0, 0) to (1, 1) across the window.
pub fn Camera.point_under(self, place: Vec2) -> Vec2 { @view().top_left + @view().size * place }

pub fn Camera.place_of(self, point: Vec2) -> Vec2 { (point - @view().top_left) / @view().size }

// Glides toward a close view of a subject, or back to the whole stage if there's none.
pub fn Camera.follow(edit self, subject: Vec2?, seconds: F32) {
  (center, zoom, rate) = if subject is some(at) {
    (at.mix(stage_center, 0.3), F32(2.1), F32(3))
  } else {
    (stage_center, F32(1), F32(0.9))
  }

  @center = @center.mix(center, rate * seconds)
  @zoom = mix(@zoom, zoom, rate * seconds)
}

test "a window of any shape shows her face and the widest glass" (width: u8) {
  view = Camera { aspect: 0.3 + F32(width) / 100 }.view()
  expect view.top_left.x < -74 and view.top_left.x + view.size.x > 48
}
