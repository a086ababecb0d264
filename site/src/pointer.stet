// Turns the mouse and the fingers on the canvas into the world's one pointer.
import shading { Vec2, vec2 }
import ./clicks
import ./inputs { send }

// While one finger is down, any others are ignored.
var pressed_by: Int? = none

// A finger whose press was ignored doesn't lead her either. A mouse does that without pressing.
var stray_finger: Int? = none

pub fn press(event: PointerEvent) {
  if event.button != 0 or is_extra_finger(event) { return }
  is_stray = clicks.is_second_half(event.client_x, event.client_y, event.time_stamp)
  @stray_finger = if is_stray and event.touch { event.id } else { none }
  if is_stray { return }
  @pressed_by = event.id
  send(:press(place_of(event)))
}

pub fn move(event: PointerEvent) {
  if is_extra_finger(event) or @stray_finger == event.id { return }
  send(:move(place_of(event)))
}

pub fn release(event: PointerEvent) {
  if @pressed_by != event.id { return }
  @pressed_by = none
  send(:release)
}

fn is_extra_finger(event: PointerEvent) -> Bool { @pressed_by is some(id) and id != event.id }

fn place_of(event: PointerEvent) -> Vec2 {
  vec2(F32(event.x / max(event.width, 1.0)), F32(event.y / max(event.height, 1.0)))
}
