// Draws a world. All that's kept here can be made again from the world, if the GPU is lost.
import browser
import gpu
import graphics { Frame, RenderPass, Texture }
import shading { Camera2d, Vec2, black }
import ../rules/world { World }
import ./bark
import ./beads
import ./beetles
import ./carving { Carving }
import ./forest_floor
import ./grain
import ./lens { Lens }
import ./paint { daylight }

// `seed` and `knot_count` say which sheet the textures were made from.
pub type Picture { floor: Texture, wood: Texture, carving: Carving, seed: Int, knot_count: Size }

pub fn Picture.new(world: World) -> Picture {
  Picture {
    floor: forest_floor.bake(),
    wood: grain.bake(world.outline, world.knots),
    carving: Carving(),
    seed: world.seed,
    knot_count: world.knots.size,
  }
}

fn Picture.catch_up(edit self, world: World) {
  if world.seed != @seed { @carving = Carving() }
  if world.seed != @seed or world.knots.size != @knot_count {
    @wood = grain.bake(world.outline, world.knots)
  }

  (@seed, @knot_count) = (world.seed, world.knots.size)
  @carving.catch_up(world.sheet.galleries)
}

pub fn Picture.draw(edit self, canvas: HTMLCanvasElement, world: World, lens: Lens) {
  @catch_up(world)

  frame = Frame.new(canvas)
  blur = lens.window.y / F32(frame.height) / lens.scale
  (floor, wood, cuts) = (@floor, @wood, @carving.texture)
  seconds = F32(world.ticks) / 60
  frame.render_to_screen(black, (edit pass) => {
    pass.camera = Camera2d { top_left: Vec2.zero(), size: lens.window }
    pass.fill(pixel => {
      point = lens.to_sheet(pixel.position_2d())
      bark.color_at(floor, wood, cuts, point, blur) * daylight(point, seconds)
    })

    draw_creatures(edit pass, world, lens, blur)
  })
}

fn draw_creatures(edit pass: RenderPass, world: World, lens: Lens, blur: F32) {
  pass.draw_quads(
    gpu.Buffer.of(beads.all_in(world)),
    :alpha,
    bead => bead.quad(lens),
    (pixel, bead) => bead.color_at(lens.to_sheet(pixel.position_2d()), blur),
  )
  pass.draw_quads(
    gpu.Buffer.of(beetles.all_in(world)),
    :alpha,
    beetle => beetle.quad(lens),
    (pixel, beetle) => beetle.color_at(lens.to_sheet(pixel.position_2d()), blur),
  )
}
