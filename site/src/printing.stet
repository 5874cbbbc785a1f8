// Saves the woodcut as a file. It's drawn afresh, so it's whole and sharp whatever the window
// shows.
import browser
import graphics { Texture }
import widgets/toasts
import ./stage

pub action save_print() {
  overlap if running

  if await make_print() is some(file) {
    Files.download(file)
  } else {
    toasts.show("The print couldn't be saved.", kind: :error)
  }
}

// A GPU that's lost never answers, so this gives up when the picture goes.
fn make_print() -> File? {
  await until stage.has_caught_up
  picture = try stage.picture
  (print, name) = (picture.print(), "under-the-bark-{picture.seed}.png")
  image = try await race(
    () => await to_png(print),
    () => {
      await until stage.picture is none
      none
    },
  )

  File([image], name)
}

fn to_png(texture: Texture) -> Blob? {
  var bytes = List<u8>()
  for pixel in await texture.read() { bytes.put_le32(pixel) }

  canvas = document.create_element("canvas")
  canvas.width = texture.width
  canvas.height = texture.height
  pen = try canvas.get_context("2d")
  pen.put_image_data(ImageData(Uint8ClampedArray(bytes), texture.width), 0, 0)
  await canvas.blob("image/png")
}
