// The row of controls for a sheet's story.
import ./stage
import ./story/scene { ticks_per_second }
import ./words

pub view Timeline() {
  // The slider has a notch for each whole second, and one for the end.
  live last_notch = stage.end.ceil_div(ticks_per_second)
  live notch = if stage.now == stage.end { @last_notch } else { stage.now / ticks_per_second }
  live clock = "{words.time(stage.now)} of {words.time(stage.end)}"

  <div class="timeline">
    <div class="track">
      // Between two notches, the browser may think that it's at Home or End already.
      <input
        type="range"
        aria-label="Timeline"
        aria-valuetext={@clock}
        min="0"
        max={@last_notch}
        value={@notch}
        on.input={stage.wind_to(value * ticks_per_second)}
        on.keydown={
          if event.key is "Home" | "End" {
            event.prevent_default()
            stage.wind_to(if event.key == "Home" { 0 } else { stage.end })
          }
        }
      />
      <div class="marks">
        for k, mark in stage.marks key k {
          percent = F64(mark.tick) * 100.0 / F64(max(@last_notch, 1) * ticks_per_second)
          <span role="img" aria-label={words.mark(mark)} style.left="{percent}%"></span>
        }
      </div>
    </div>
    <p class="clock">{@clock}</p>
  </div>
}
