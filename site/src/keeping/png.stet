// Reads a picture back from the GPU, and has the browser encode it.
import browser
import graphics { Texture }

pub fn to_png(sheet: Texture, title: Text) -> File {
  pixels = await sheet.read()
  var bytes = List<u8>()
  for pixel in pixels { bytes.put_le32(pixel) }

  canvas = OffscreenCanvas(sheet.width, sheet.height)
  pen = canvas.get_context("2d") else panic("a new canvas has a pen")
  pen.put_image_data(ImageData(Uint8ClampedArray(bytes), sheet.width), 0, 0)
  File([await canvas.convert_to_blob(type: "image/png")], "{title}.png", type: "image/png")
}
