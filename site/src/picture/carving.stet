// A texture of all that's been eaten. Each bite is stamped on it once, as the distance to its rim,
// so that a gallery's edge stays sharp however closely it's looked at.
import gpu
import graphics { Sampler, Texture, create_texture_by_drawing }
import shading { Camera2d, Quad, Rgba, Vec2, rgba, sqrt, transparent }
import ../rules/disc { Disc }
import ../rules/outline { sheet_size }
import ../rules/sheet { Gallery }

const texels_per_bit = 2

// Distances are recorded this many bits beyond a rim, and further round a mother's tunnel.
const halo: F32 = 4
pub const stain_reach: F32 = 40

type Kind = tunnel | chamber | mothers_tunnel
data Stamp { center: Vec2, radius: F32, kind: Kind }

// `stamped` says how many of each gallery's discs are on the texture already.
pub type Carving { pub readonly texture: Texture, stamped: List<Size> = [] }

pub fn Carving.new() -> Carving {
  texture = create_texture_by_drawing(
    sheet.width * texels_per_bit,
    sheet.height * texels_per_bit,
    transparent,
    (edit _) => {},
    sampler: Sampler { repeats: false, mipmaps: false },
  )

  Carving { texture }
}

pub fn Carving.clear(edit self) {
  @texture.redraw(transparent, (edit _) => {})
  @stamped.clear()
}

// Stamps whatever has been eaten since the last call.
pub fn Carving.catch_up(edit self, galleries: [Gallery]) {
  stamps = new_stamps(edit @stamped, galleries)
  if stamps.is_empty() { return }
  @texture.redraw(none, (edit pass) => {
    pass.camera = Camera2d { top_left: Vec2.zero(), size: sheet_size }
    pass.draw_quads(
      gpu.Buffer.of(stamps),
      :max,
      stamp => stamp.quad(),
      (pixel, stamp) => stamp.texel(pixel.position_2d()),
    )
  })
}

fn new_stamps(edit stamped: List<Size>, galleries: [Gallery]) -> List<Stamp> {
  var stamps = List<Stamp>()
  for id, gallery in galleries {
    if id == stamped.size { stamped.push(0) }
    stamped[id] = add_stamps(edit stamps, gallery, stamped[id])
  }

  stamps
}

// Adds a gallery's discs after the first `done`, and returns how many it has in all.
fn add_stamps(edit stamps: List<Stamp>, gallery: Gallery, done: Size) -> Size {
  kind = if gallery.full_meal is none { Kind.mothers_tunnel } else { Kind.tunnel }
  for k in done..gallery.bites.size { stamps.push(Stamp(gallery.bites[k], kind)) }
  chamber = gallery.chamber else return gallery.bites.size
  if done <= gallery.bites.size { stamps.push(Stamp(chamber, :chamber)) }
  gallery.bites.size + 1
}

fn Stamp.new(disc: Disc, kind: Kind) -> Stamp {
  Stamp { center: disc.center(), radius: disc.radius(), kind }
}

fn Stamp.quad(self) -> Quad {
  Quad.square(@center, @radius + if @kind is :mothers_tunnel { stain_reach } else { halo })
}

fn Stamp.texel(self, point: Vec2) -> Rgba {
  distance = (point - @center).length()
  inside = @radius - distance
  rgba(
    max(inside + halo, 0),
    sqrt(max(@radius * @radius - distance * distance, 0)),
    if @kind is :chamber { max(inside + halo, 0) } else { 0 },
    if @kind is :mothers_tunnel { max(inside + stain_reach, 0) } else { 0 },
  )
}

// How many bits a point is inside any gallery, a chamber and a mother's tunnel. Each is negative
// outside. `depth` is how far down the gallery's rounded floor is.
pub data Cut { inside: F32, depth: F32, in_chamber: F32, in_mothers_tunnel: F32 }

pub fn cut_at(texture: Texture, point: Vec2) -> Cut {
  texel = texture.sample(point / sheet_size)
  Cut {
    inside: texel.r - halo,
    depth: texel.g,
    in_chamber: texel.b - halo,
    in_mothers_tunnel: texel.a - stain_reach,
  }
}
