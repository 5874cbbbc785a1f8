// Saves the woodcut as a file. It's drawn afresh, so it's whole and sharp whatever the window
// shows.
import browser
import graphics { Texture }
import widgets/toasts
import ./stage

pub action save_print() {
  skip if running

  await until stage.has_caught_up
  picture = stage.picture else return
  (print, name) = (picture.print(), "under-the-bark-{picture.seed}.png")
  if await to_png(print) is some(image) {
    Files.download(File([image], name))
  } else {
    toasts.show("The print couldn't be saved.", kind: :error)
  }
}

fn to_png(texture: Texture) -> Blob? {
  var bytes = List<u8>()
  for pixel in await texture.read() { bytes.put_le32(pixel) }

  canvas = document.create_element("canvas")
  canvas.width = texture.width
  canvas.height = texture.height
  pen = try canvas.get_context("2d")
  pen.put_image_data(ImageData(Uint8ClampedArray(bytes), texture.width), 0, 0)
  await canvas.blob("image/png")
}
