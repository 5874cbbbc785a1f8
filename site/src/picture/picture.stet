// Draws a world. All that's kept here can be made again from the world, if the GPU is lost.
import browser
import graphics { Frame }
import shading { Camera2d, Vec2, black }
import ../rules/world { World }
import ./bark
import ./carving { Carving }
import ./lens { Lens }

pub type Picture { carving: Carving }

pub fn Picture.new() -> Picture { Picture { carving: Carving() } }

pub fn Picture.draw(edit self, canvas: HTMLCanvasElement, world: World, lens: Lens) {
  @carving.catch_up(world.sheet.galleries)

  frame = Frame.new(canvas)
  blur = lens.window.y / F32(frame.height) / lens.scale
  cuts = @carving.texture
  frame.render_to_screen(black, (edit pass) => {
    pass.camera = Camera2d { top_left: Vec2.zero(), size: lens.window }
    pass.fill(pixel => bark.color_at(cuts, lens.to_sheet(pixel.position_2d()), blur))
  })
}
