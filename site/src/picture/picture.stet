// Draws a world. All that's kept here can be made again from the world, if the GPU is lost.
import browser
import gpu
import graphics { Frame, RenderPass, Sampler, Texture, create_texture_by_drawing }
import shading { Camera2d, Vec2, black, vec2 }
import ../rules/outline { sheet_size }
import ../rules/world { World }
import ./bark
import ./beads
import ./beetles
import ./carving { Carving }
import ./forest_floor
import ./grain
import ./lens { Lens }
import ./paint { daylight }
import ./woodcut

// A saved print has two pixels to a bit, and a margin of paper.
const print_width = 3000
const print_height = 1840

// `seed` and `knot_count` say which sheet the textures were made from.
pub type Picture {
  floor: Texture,
  wood: Texture,
  carving: Carving,
  pub readonly seed: Int,
  knot_count: Size,
}

pub fn Picture.new(world: World) -> Picture {
  Picture {
    floor: forest_floor.bake(),
    wood: grain.bake(world.outline, world.knots),
    carving: Carving(),
    seed: world.seed,
    knot_count: world.knots.size,
  }
}

fn Picture.catch_up(edit self, world: World) {
  if world.seed != @seed { @carving = Carving() }
  if world.seed != @seed or world.knots.size != @knot_count {
    @wood = grain.bake(world.outline, world.knots)
  }

  (@seed, @knot_count) = (world.seed, world.knots.size)
  @carving.catch_up(world.sheet.galleries)
}

// `inking` goes from 0 to 1 as the roller crosses the sheet and turns it into a print.
pub fn Picture.draw(edit self, canvas: HTMLCanvasElement, world: World, lens: Lens, inking: F32) {
  @catch_up(world)

  frame = Frame.new(canvas)
  blur = lens.window.y / F32(frame.height) / lens.scale
  roller = woodcut.roller_position(inking)
  frame.render_to_screen(black, (edit pass) => {
    pass.camera = Camera2d { top_left: Vec2.zero(), size: lens.window }
    @draw_sheet(edit pass, F32(world.ticks) / 60, lens, blur, roller)
    draw_creatures(edit pass, world, lens, blur, roller)
  })
}

fn Picture.draw_sheet(self, edit pass: RenderPass, time: F32, lens: Lens, blur: F32, roller: F32) {
  (floor, wood, cuts) = (@floor, @wood, @carving.texture)
  pass.fill(pixel => {
    point = lens.to_sheet(pixel.position_2d())
    color = if point.x < roller {
      woodcut.color_at(wood, cuts, point, blur)
    } else {
      bark.color_at(floor, wood, cuts, point, blur) * daylight(point, time)
    }

    woodcut.under_roller(color, point, point.x - roller, blur)
  })
}

// Creatures leave no mark on a print, so none is drawn where the roller has been.
fn draw_creatures(edit pass: RenderPass, world: World, lens: Lens, blur: F32, roller: F32) {
  inked_to = roller + woodcut.roller_radius
  pass.draw_quads(
    gpu.Buffer.of(beads.all_in(world)),
    :alpha,
    bead => bead.quad(lens),
    (pixel, bead) => {
      point = lens.to_sheet(pixel.position_2d())
      if point.x < inked_to { none } else { bead.color_at(point, blur) }
    },
  )
  pass.draw_quads(
    gpu.Buffer.of(beetles.all_in(world)),
    :alpha,
    beetle => beetle.quad(lens),
    (pixel, beetle) => {
      point = lens.to_sheet(pixel.position_2d())
      if point.x < inked_to { none } else { beetle.color_at(point, blur) }
    },
  )
}

pub fn Picture.print(self) -> Texture {
  (wood, cuts, size) = (@wood, @carving.texture, vec2(print_width, print_height) / 2)
  create_texture_by_drawing(
    print_width,
    print_height,
    black.opaque(),
    (edit pass) => {
      pass.camera = Camera2d { top_left: (sheet_size - size) / 2, size }
      pass.fill(pixel => woodcut.color_at(wood, cuts, pixel.position_2d(), 0.5))
    },
    format: :rgba8,
    sampler: Sampler { mipmaps: false },
  )
}
