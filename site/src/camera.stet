// The part of the stage that the window shows.
import shading { Camera2d, Vec2, mix, vec2 }

// The camera always takes in this much, unless it has zoomed.
const stage_size = vec2(98, 116)
const stage_center = vec2(0, -31)

// `aspect` is the window's width over its height.
pub data Camera { aspect: F32 = 1.6, center: Vec2 = stage_center, zoom: F32 = 1 }

pub fn Camera.view(self) -> Camera2d {
  height = max(stage_size.y, stage_size.x / @aspect) / @zoom
  size = vec2(height * @aspect, height)
  Camera2d { top_left: @center - size / 2, size }
}

// `place` runs from (0, 0) to (1, 1) across the window.
pub fn Camera.point_under(self, place: Vec2) -> Vec2 { @view().top_left + @view().size * place }

pub fn Camera.place_of(self, point: Vec2) -> Vec2 { (point - @view().top_left) / @view().size }

// Glides toward a close view of a subject, or back to the whole stage if there's none.
pub fn Camera.follow(edit self, subject: Vec2?, seconds: F32) {
  (center, zoom, rate) = if subject is some(at) {
    (at.mix(stage_center, 0.3), F32(2.1), F32(3))
  } else {
    (stage_center, F32(1), F32(0.9))
  }

  @center = @center.mix(center, rate * seconds)
  @zoom = mix(@zoom, zoom, rate * seconds)
}
