// What the colors on the stage stand for.
import shading { Rgb }
import ./draw/crystal { fringes }
import ./draw/finish { expose }
import ./draw/marks { traced_tint }
import ./panel { Comparison }
import ./readout

const swatch_count = 40

pub view Legend() {
  <div class="legend">
    <Comparison/>
    if readout.shows_strain {
      <Key title="Strain" from="low" to="high" colors={swatches(share => fringes(share * 1.2))}/>
    }
    if readout.status.act == :mended {
      <Key title="Cracks" from="first" to="last" colors={swatches(traced_tint)}/>
    }
  </div>
}

view Key(title: Str, from: Str, to: Str, colors: List<Rgb>) {
  <p class="key">
    <b>{title}</b>
    <span>{from}</span>
    <svg viewBox="0 0 {colors.size} 1" preserveAspectRatio="none" aria-hidden="true">
      for i, color in colors key i {
        <rect
          x={i}
          width="2"
          height="1"
          fill="rgb({color.r * 100}% {color.g * 100}% {color.b * 100}%)"
        />
      }
    </svg>
    <span>{to}</span>
  </p>
}

// The colors come from the shaders' own formulas, so a key can't drift from the picture.
fn swatches(light_at: fn(F32) -> Rgb) -> List<Rgb> {
  List.filled_by(swatch_count, i => expose(light_at(F32(i) / F32(swatch_count - 1))).to_srgb())
}
