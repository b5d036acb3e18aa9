// A large picture of one sheet by itself.
import browser
import graphics { Sampler, Texture }
import shading { Camera2d, Vec2, srgb }
import ../rules/paper { Impression }
import ./layout { Rect, sheet_size }
import ./prints { Prints }
import ./sheet

const backing = srgb(0x163835)
const pixels_per_cell: F32 = 3

pub fn of(impressions: [Impression]) -> Texture {
  claim every impression in impressions { prints.melt(impression) called }

  place = Rect { center: Vec2.zero(), size: sheet_size }
  shown = place.grown(10)
  var prints = Prints()
  prints.follow(impressions)
  graphics.create_texture_by_drawing(
    (shown.size.x * pixels_per_cell).to_int_clamped(1, 8192),
    (shown.size.y * pixels_per_cell).to_int_clamped(1, 8192),
    backing.opaque(),
    (edit pass) => {
      pass.camera = Camera2d { top_left: shown.top_left(), size: shown.size }
      sheet.draw(edit pass, prints, place, none, 1 / pixels_per_cell)
    },
    format: :rgba8,
    sampler: Sampler { mipmaps: false },
  )
}

// A test's GPU answers at once, and its browser never refuses to make a PNG. With this, the one can
// be lost while a picture is being read, and the other can refuse.
pub port Readback {
  lag() -> Duration
  is_refused() -> Bool
}

pub data NoTrouble {}

pub NoTrouble is Readback {
  fn lag(self) -> Duration { 0s }
  fn is_refused(self) -> Bool { false }
}

// A plain canvas does the encoding.
pub fn to_png(picture: Texture) -> Blob? {
  await sleep(Readback.lag())
  pixels = Uint8ClampedArray(Uint32Array(await picture.read()).buffer)
  canvas = document.create_element("canvas")
  canvas.width = picture.width
  canvas.height = picture.height
  pen = try canvas.get_context("2d")
  pen.put_image_data(ImageData(pixels, picture.width, sh: picture.height), 0, 0)
  if Readback.is_refused() { return none }
  await canvas.blob("image/png")
}
