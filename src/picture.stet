// Renders a preview, as a long exposure would show it. Every picture has the same exposure, so
// that they can be compared.
import colors
import ./bow { Color }
import ./camera { Camera }
import ./geometry { Ray }
import ./light { Stage }
import ./scenery

// In pixels. The largest is as wide as a camera's own pictures.
pub type Width = Int where 30 <= it <= 12_000

// Returns a binary PPM file.
pub fn render(stage: Stage, view: Camera, width: Width) -> List<u8> {
  height = camera.height_for(width)
  var pixels = List.filled(width * height * 3, u8(0))
  pixels.parallel_chunks(width * 3, (start, edit row) => {
    y = start / (width * 3)
    for x in 0..width {
      seen = light_along(stage, view.ray(F64(x) + 0.5, F64(y) + 0.5, width), view.pixel_size(width))
      for channel in 0..3 { row[x * 3 + channel] = exposed(seen.component(channel)) }
    }
  })

  concat(["P6\n{width} {height}\n255\n", pixels])
}

fn light_along(stage: Stage, ray: Ray, pixel: F64) -> Color {
  line = stage.sightline(ray)
  moonlit = stage.spray_light(line)
  moonlit.bows + scenery.light_along(stage, line, moonlit.gathered, pixel)
}

// The luminance, in mcd/m², that fills about two thirds of the range. Brighter ones roll off.
const exposure = 17.0

// Deepens the darks, so that the picture looks like night.
const contrast = 1.3

fn exposed(level: F64) -> u8 {
  share = (1.0 - (-max(level, 0.0) / exposure).exp()).pow(contrast)
  u8((colors.linear_to_srgb(share) * 255.0).round().to_int(0, 255) else panic("light is a number"))
}
