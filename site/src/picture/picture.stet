// Draws a world. All that's kept here can be made again from the world, if the GPU is lost.
import browser
import gpu
import graphics { Frame, RenderPass, Sampler, Texture, create_texture_by_drawing }
import shading { Camera2d, Vec2, black, vec2 }
import ../rules/disc { Disc }
import ../rules/outline { sheet_size }
import ../rules/sheet { GalleryId }
import ../story/reel { Reel }
import ./bark
import ./beads { Bead }
import ./beetles { Beetle }
import ./carving { Carving }
import ./forest_floor
import ./grain
import ./highlight
import ./lens { Lens }
import ./paint { daylight }
import ./woodcut

// A saved print has two pixels to a bit, and a margin of paper.
const print_width = 3000
const print_height = 1840

// `seed`, `splices` and `knots` say which sheet, and which telling of it, the textures were made
// from.
pub type Picture {
  floor: Texture,
  wood: Texture,
  carving: Carving,
  pub readonly seed: Int,
  splices: Int,
  knots: List<Disc>,
}

pub fn Picture.new(reel: Reel) -> Picture {
  world = reel.scene().world
  Picture {
    floor: forest_floor.bake(),
    wood: grain.bake(world.outline, world.knots),
    carving: Carving(),
    seed: world.seed,
    splices: reel.splices,
    knots: world.knots,
  }
}

fn Picture.catch_up(edit self, reel: Reel) {
  world = reel.scene().world
  if world.seed != @seed or reel.splices != @splices { @carving.clear() }
  if world.seed != @seed or world.knots != @knots {
    (@wood, @knots) = (grain.bake(world.outline, world.knots), world.knots)
  }

  (@seed, @splices) = (world.seed, reel.splices)
  @carving.catch_up(world.sheet.galleries)
}

// What one frame's shaders need to know. The sheet is inked wherever x is less than `roller`.
data Shot { lens: Lens, blur: F32, roller: F32 }

// `inking` goes from 0 to 1 as the roller crosses the sheet and turns it into a print.
pub fn Picture.draw(
  edit self,
  canvas: HTMLCanvasElement,
  reel: Reel,
  studied: GalleryId?,
  lens: Lens,
  inking: F32,
) {
  @catch_up(reel)

  world = reel.scene().world
  frame = Frame.new(canvas)
  blur = lens.window.y / F32(frame.height) / lens.scale
  shot = Shot { lens, blur, roller: woodcut.roller_position(inking) }
  frame.render_to_screen(black, (edit pass) => {
    pass.camera = Camera2d { top_left: Vec2.zero(), size: lens.window }
    @draw_sheet(edit pass, F32(world.ticks) / 60, shot)
    draw_beads(edit pass, highlight.beads_for(world, studied) + beads.all_in(world), shot)
    draw_beetles(edit pass, beetles.all_in(world), shot)
  })
}

fn Picture.draw_sheet(self, edit pass: RenderPass, seconds: F32, shot: Shot) {
  (floor, wood, cuts) = (@floor, @wood, @carving.texture)
  pass.fill(pixel => {
    point = shot.lens.to_sheet(pixel.position_2d())
    color = if point.x < shot.roller {
      woodcut.color_at(wood, cuts, point, shot.blur)
    } else {
      bark.color_at(floor, wood, cuts, point, shot.blur) * daylight(point, seconds)
    }

    woodcut.under_roller(color, point, point.x - shot.roller, shot.blur)
  })
}

fn draw_beads(edit pass: RenderPass, all: [Bead], shot: Shot) {
  pass.draw_quads(
    gpu.Buffer.of(all),
    :alpha,
    bead => bead.quad(shot.lens),
    (pixel, bead) => bead.color_at(try shot.uninked(pixel.position_2d()), shot.blur),
  )
}

fn draw_beetles(edit pass: RenderPass, all: [Beetle], shot: Shot) {
  pass.draw_quads(
    gpu.Buffer.of(all),
    :alpha,
    beetle => beetle.quad(shot.lens),
    (pixel, beetle) => beetle.color_at(try shot.uninked(pixel.position_2d()), shot.blur),
  )
}

// The point of the sheet at a pixel, unless the roller has reached it. Creatures don't print.
fn Shot.uninked(self, pixel: Vec2) -> Vec2? {
  point = @lens.to_sheet(pixel)
  if point.x < @roller + woodcut.roller_radius { none } else { point }
}

pub fn Picture.print(self) -> Texture {
  (wood, cuts, size) = (@wood, @carving.texture, vec2(print_width, print_height) / 2)
  create_texture_by_drawing(
    print_width,
    print_height,
    black.opaque(),
    (edit pass) => {
      pass.camera = Camera2d { top_left: (sheet_size - size) / 2, size }
      pass.fill(pixel => woodcut.color_at(wood, cuts, pixel.position_2d(), 0.5))
    },
    format: :rgba8,
    sampler: Sampler { mipmaps: false },
  )
}
