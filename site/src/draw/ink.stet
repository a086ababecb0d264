// The colors and small formulas that all of the shaders share.
import shading { Camera2d, Rgb, Vec2, exp, rgb, saturate, smoothstep }
import ../rules/pitch

pub const candle = rgb(1, 0.52, 0.18)
pub const ice = rgb(0.5, 0.8, 1)

// Whatever belongs to the compared trial is this color, as it is in style.css.
pub const mint = rgb(0.25, 1, 0.45)

// `pixel` is the size of one pixel, in the stage's units.
pub data Lens { view: Camera2d, pixel: F32, time: F32 }

// How much of a pixel a shape covers, if the pixel is this far inside it.
pub fn Lens.cover(self, depth: F32) -> F32 { saturate(depth / @pixel + 0.5) }

pub fn Lens.uv_of(self, at: Vec2) -> Vec2 { (at - @view.top_left) / @view.size }

// This is 1 where x is 0, and fades away over `width` on both sides.
pub fn bell(x: F32, width: F32) -> F32 { exp(-(x * x) / (width * width)) }

// Low notes are amber, and high ones go through rose and violet to blue.
pub fn color_of_pitch(note: F32) -> Rgb {
  share = pitch.share_of(note)
  rgb(1, 0.42, 0.08)
    .mix(rgb(1, 0.16, 0.3), smoothstep(0.05, 0.4, share))
    .mix(rgb(0.5, 0.25, 1), smoothstep(0.4, 0.68, share))
    .mix(rgb(0.1, 0.75, 1), smoothstep(0.68, 0.95, share))
}
