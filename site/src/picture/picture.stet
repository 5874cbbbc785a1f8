// Draws a world. All that's kept here can be made again from the world, if the GPU is lost.
import browser
import graphics { Frame, Texture }
import shading { Camera2d, Vec2, black }
import ../rules/world { World }
import ./bark
import ./carving { Carving }
import ./forest_floor
import ./grain
import ./lens { Lens }

// `seed` and `knot_count` say which sheet the textures were made from.
pub type Picture { floor: Texture, wood: Texture, carving: Carving, seed: Int, knot_count: Size }

pub fn Picture.new(world: World) -> Picture {
  Picture {
    floor: forest_floor.bake(),
    wood: grain.bake(world.outline, world.knots),
    carving: Carving(),
    seed: world.seed,
    knot_count: world.knots.size,
  }
}

fn Picture.catch_up(edit self, world: World) {
  if world.seed != @seed { @carving = Carving() }
  if world.seed != @seed or world.knots.size != @knot_count {
    @wood = grain.bake(world.outline, world.knots)
  }

  (@seed, @knot_count) = (world.seed, world.knots.size)
  @carving.catch_up(world.sheet.galleries)
}

pub fn Picture.draw(edit self, canvas: HTMLCanvasElement, world: World, lens: Lens) {
  @catch_up(world)

  frame = Frame.new(canvas)
  blur = lens.window.y / F32(frame.height) / lens.scale
  (floor, wood, cuts) = (@floor, @wood, @carving.texture)
  frame.render_to_screen(black, (edit pass) => {
    pass.camera = Camera2d { top_left: Vec2.zero(), size: lens.window }
    pass.fill(pixel => bark.color_at(floor, wood, cuts, lens.to_sheet(pixel.position_2d()), blur))
  })
}
