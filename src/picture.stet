// Renders a preview, as a long exposure would show it. Every picture has the same exposure, so
// that they can be compared.
import colors
import parallel
import ./bow { Color }
import ./camera { Camera }
import ./geometry { Ray }
import ./light { Stage }
import ./scenery

// In pixels. The largest is as wide as a camera's own pictures.
pub type Width = Int where 30 <= it <= 12_000

type Pixel = [u8; 3]

// Returns a binary PPM file.
pub fn render(stage: Stage, view: Camera, width: Width) -> List<u8> {
  height = camera.height_for(width)
  draft = parallel.filled_by(width * height, at => pixel(stage, view, width, at, 1))

  // One ray each is enough, except at edges, which would be jagged.
  var bytes = List.filled(draft.size * 3, u8(0))
  bytes.parallel_chunks(width * 3, (start, edit row) => {
    for x in 0..width {
      at = start / 3 + x
      final = if is_on_edge(draft, width, at) {
        pixel(stage, view, width, at, 3)
      } else {
        draft[at]
      }

      for channel, level in final { row[x * 3 + channel] = level }
    }
  })

  concat(["P6\n{width} {height}\n255\n", bytes])
}

const edge_contrast = 14

// Whether a pixel differs sharply from one of the four beside it.
fn is_on_edge(pixels: [Pixel], width: Width, at: Size) -> Bool {
  x = at % width
  (x > 0 and differ(pixels[at], pixels[at - 1]))
    or (x < width - 1 and differ(pixels[at], pixels[at + 1]))
    or (at >= width and differ(pixels[at], pixels[at - width]))
    or (at + width < pixels.size and differ(pixels[at], pixels[at + width]))
}

fn differ(a: Pixel, b: Pixel) -> Bool {
  [0, 1, 2].any(channel => (Int(a[channel]) - Int(b[channel])).abs() > edge_contrast)
}

// Averages a square grid of rays. Pixels are numbered row by row.
fn pixel(stage: Stage, view: Camera, width: Width, at: Size, rays_across: Int) -> Pixel {
  // Every ray starts at the camera, among this stage's cliffs and shadows.
  claim before light_along(lit, ray, _) {
    identical(lit, stage) and identical(ray.origin, view.eye)
  }

  var sum = bow.color(0.0, 0.0, 0.0)
  for down in 0..rays_across {
    for across in 0..rays_across {
      x = F64(at % width) + (F64(across) + 0.5) / F64(rays_across)
      y = F64(at / width) + (F64(down) + 0.5) / F64(rays_across)
      sum += light_along(stage, view.ray(x, y, width), view.pixel_size(width))
    }
  }

  mean = sum * (1.0 / F64(rays_across * rays_across))
  [exposed(mean.x), exposed(mean.y), exposed(mean.z)]
}

fn light_along(stage: Stage, ray: Ray, pixel_size: F64) -> Color {
  // A picture gets no moonlight from spray that's in a shadow, behind a cliff or under the ground.
  claim before Stage.gather_span(_, line, _, span) {
    identical(line.ray, ray) and stage.is_clear(ray, span)
  }

  line = stage.sightline(ray)
  moonlit = stage.spray_light(line)
  moonlit.bows + scenery.light_along(stage, line, moonlit.gathered, pixel_size)
}

// The luminance, in mcd/m², that fills about two thirds of the range. Brighter ones roll off.
const exposure = 17.0

// Deepens the darks, so that the picture looks like night.
const contrast = 1.3

fn exposed(level: F64) -> u8 {
  share = (1.0 - (-max(level, 0.0) / exposure).exp()).pow(contrast)
  u8((colors.linear_to_srgb(share) * 255.0).round().to_int(0, 255) else panic("light is a number"))
}
