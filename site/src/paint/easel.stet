// Keeps a canvas as sharp as its screen, with ready-made pictures of what's drawn most often.
import browser
import ../rules/pond { Pond }
import ./brush { Pen, pen_of, sheet }
import ./figures { Plumage, ghostly, paint_duck, tints, yellow }
import ./layout { Layout, picture_size }
import ./scenery { paint_scenery }

// A figure that's painted once, so that hundreds can be stamped in every frame.
pub type Sprite { image: HTMLCanvasElement }

fn Sprite.duck(pixels: Int, plumage: Plumage) -> Sprite {
  pen = sheet(pixels, 100.0)
  pen.translate(50, 50)
  paint_duck(pen, plumage)
  Sprite { image: pen.canvas }
}

pub fn Sprite.stamp(self, pen: Pen) { pen.draw_image(@image, -50, -50, 100, 100) }

pub data Easel {
  pen: Pen,
  pixels: Int,
  pond: Pond,
  layout: Layout,
  scenery: HTMLCanvasElement,
  duck: Sprite,
  ghost: Sprite,
  copies: List<Sprite>,
}

// How many pixels of the screen the canvas covers, from side to side.
pub fn pixels_across(canvas: HTMLCanvasElement) -> Int {
  (F64(canvas.client_width) * window.device_pixel_ratio).round().to_int_clamped(100, 2000)
}

pub fn Easel.new(canvas: HTMLCanvasElement, pond: Pond) -> Easel {
  pixels = pixels_across(canvas)
  canvas.width = pixels
  canvas.height = pixels
  pen = pen_of(canvas)
  pen.scale(F64(pixels) / picture_size, F64(pixels) / picture_size)

  backdrop = sheet(pixels, picture_size)
  paint_scenery(backdrop, pond)

  // Sprites are larger than a square, so that they stay sharp as they tilt and swell.
  sprite_pixels = pixels * 3 / 2 / pond.side
  Easel {
    pen,
    pixels,
    pond,
    layout: Layout { side: pond.side },
    scenery: backdrop.canvas,
    duck: Sprite.duck(sprite_pixels, yellow),
    ghost: Sprite.duck(sprite_pixels, ghostly),
    copies: tints.map(tint => Sprite.duck(sprite_pixels, tint)),
  }
}

pub fn Easel.suits(self, canvas: HTMLCanvasElement, pond: Pond) -> Bool {
  @pixels == pixels_across(canvas) and @pond == pond
}

// Wipes out everything but the scenery.
pub fn Easel.start_frame(self) {
  @pen.clear_rect(0, 0, picture_size, picture_size)
  @pen.draw_image(@scenery, 0, 0, picture_size, picture_size)
}
