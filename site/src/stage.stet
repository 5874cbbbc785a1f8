// The world that's on show, and the loop that moves and draws it.
import browser
import graphics
import shading { Vec2, vec2 }
import ./picture/lens { Lens }
import ./picture/picture { Picture }
import ./rules/species { Species }
import ./rules/world { World }

const tick_seconds = 1.0 / 60.0

// A hidden tab gets no frames, and the world doesn't rush to make up for them.
const longest_frame_seconds = 0.25

pub var world = World(1)
pub var lens = Lens(vec2(1, 1))

pub fn start_tunnel(species: Species, at: Vec2) -> Bool { @world.start_tunnel(species, at) }
pub fn extend_tunnel(to: Vec2) { @world.extend_tunnel(to) }
pub fn finish_tunnel() { @world.finish_tunnel() }

pub fn play(canvas: HTMLCanvasElement) {
  var picture = Picture(@world)
  var last_frame = await Window.next_frame(), unspent = tick_seconds / 2.0
  loop {
    now = await Window.next_frame()
    unspent += min((now - last_frame) / 1000.0, longest_frame_seconds)
    last_frame = now
    while unspent >= tick_seconds {
      @world.step()
      unspent -= tick_seconds
    }

    fit_to(canvas)
    picture.draw(canvas, @world, @lens)
  }
}

fn fit_to(canvas: HTMLCanvasElement) {
  graphics.resize_to_display(canvas)
  size = vec2(F32(max(canvas.client_width, 1)), F32(max(canvas.client_height, 1)))
  if size != @lens.window { @lens = Lens(size) }
}
