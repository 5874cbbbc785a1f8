// The page: a canvas that fills the window, with the title and the tools over it.
import browser
import extra/gestures
import widgets/dialog
import widgets/toasts
import widgets/tooltips
import ./controls { Dock, Heading }
import ./field_note { FieldNote }
import ./sharing { BrowserCopier, Copier, UncopiedLink }
import ./stage
import ./timeline
import ./tools

with Copier = BrowserCopier {}

view Page() {
  <main class="dark" class.inked={stage.rolled > 0.5} on.keydown={timeline.press_key(event)}>
    <canvas
      role="application"
      tabindex="0"
      aria-describedby="keys"
      aria-label="The inside of a sheet of bark, where beetle larvae tunnel away from their mothers."
      on.mount={await stage.play(element)}
      on.pointerdown={tools.press(event)}
      on.pointermove={tools.move(event)}
      on.pointerup={tools.lift(event)}
      on.pointercancel={tools.cancel(event)}
      on.wheel.prevent={tools.pan(gestures.wheel(event, always_zooms: true))}
      on.contextmenu={event.prevent_default()}
      on.keydown={tools.press_key(event)}
      on.keyup={if event.key == "Shift" { tools.release_keys() }}
      on.blur={tools.release_keys()}
    ></canvas>
    <Heading/>
    if stage.finding is some(finding) { <FieldNote finding={finding}/> }
    <Dock/>
    <div class="sight" style.left="{tools.sight.x}px" style.top="{tools.sight.y}px"></div>
    if stage.has_gpu == false {
      <p class="no-gpu" role="alert">"This page needs a browser with WebGPU."</p>
    }
    <UncopiedLink/>
    <dialog.ConfirmDialog/>
    <toasts.ToastList/>
    <tooltips.Tooltips/>
  </main>
}
