// The page: a canvas that fills the window, with the title and the tools over it.
import browser
import gpu
import shading { Vec2, vec2 }
import ./stage

var screen: HTMLCanvasElement? = none
var has_gpu: Bool? = none

// A browser may take its GPU away, as after a long sleep, and then have none for a while.
task find_gpu {
  loop {
    @has_gpu = await gpu.start()
    if @has_gpu == true {
      await gpu.lost()
      @has_gpu = none
    }

    await sleep(2s)
  }
}

task play {
  run while @has_gpu == true and @screen is some(canvas)

  await stage.play(canvas)
}

fn point_of(event: PointerEvent) -> Vec2 { stage.lens.to_sheet(vec2(F32(event.x), F32(event.y))) }

view Page() {
  <main>
    <canvas
      role="img"
      aria-label="The inside of a sheet of bark, where beetle larvae tunnel away from their mothers."
      on.mount={@screen = element}
      on.pointerdown={_ = stage.start_tunnel(:elm, point_of(event))}
      on.pointermove={stage.extend_tunnel(point_of(event))}
      on.pointerup={stage.finish_tunnel()}
      on.pointercancel={stage.finish_tunnel()}
    ></canvas>
    if @has_gpu == false {
      <p class="no-gpu" role="alert">"This page needs a browser with WebGPU."</p>
    }
  </main>
}
