// Renders a preview, as a long exposure would show it. Every picture has the same exposure, so
// that they can be compared.
import colors
import ./bow { Color, color }
import ./camera { Camera }
import ./geometry { Ray }
import ./light { Stage }

// In pixels. The largest is as wide as a camera's own pictures.
pub type Width = Int where 30 <= it <= 12_000

// Returns a binary PPM file.
pub fn render(stage: Stage, view: Camera, width: Width) -> List<u8> {
  height = camera.height_for(width)
  var pixels = List.filled(width * height * 3, u8(0))
  pixels.parallel_chunks(width * 3, (start, edit row) => {
    y = start / (width * 3)
    for x in 0..width {
      seen = light_along(stage, view.ray(F64(x) + 0.5, F64(y) + 0.5, width))
      for channel in 0..3 { row[x * 3 + channel] = exposed(seen.component(channel)) }
    }
  })

  concat(["P6\n{width} {height}\n255\n", pixels])
}

// In mcd/m².
const night_sky = color(0.5, 0.9, 2.0)

fn light_along(stage: Stage, ray: Ray) -> Color {
  line = stage.sightline(ray)
  backdrop = if line.end.is_finite() { color(0.0, 0.0, 0.0) } else { night_sky }
  backdrop * (-line.depth_to(line.end)).exp() + stage.bow_light(line)
}

// The luminance, in mcd/m², that fills about two thirds of the range. Brighter ones roll off.
const exposure = 20.0

fn exposed(level: F64) -> u8 {
  share = 1.0 - (-max(level, 0.0) / exposure).exp()
  u8((colors.linear_to_srgb(share) * 255.0).round().to_int(0, 255) else panic("light is a number"))
}
