// The row of controls for a sheet's story.
import icons
import widgets/shortcuts { Command }
import ./controls { IconButton }
import ./stage
import ./story/scene { ticks_per_second }
import ./words

type Shortcut = undo | redo

const commands: List<Command<Shortcut>> = [
  Command { id: :undo, label: "Undo", keys: "mod+z" },
  Command { id: :redo, label: "Redo", keys: "mod+shift+z" },
  Command { id: :redo, label: "Redo", keys: "mod+y" },
]

var listener = shortcuts.Listener()

pub fn press_key(event: KeyEvent) {
  shortcut = @listener.press(event, commands) else return
  match shortcut {
    :undo => stage.undo()
    :redo => stage.redo()
  }
}

pub view Timeline() {
  // The slider has a notch for each whole second, and one for the end.
  live last_notch = stage.end.ceil_div(ticks_per_second)
  live notch = if stage.now == stage.end { @last_notch } else { stage.now / ticks_per_second }
  live clock = "{words.time(stage.now)} of {words.time(stage.end)}"

  <div class="timeline">
    <IconButton
      label="Undo"
      icon={icons.undo_2}
      disabled={not stage.can_undo}
      on.click={stage.undo()}
    />
    <IconButton
      label="Redo"
      icon={icons.redo_2}
      disabled={not stage.can_redo}
      on.click={stage.redo()}
    />
    <div class="track">
      // Between two notches, the browser may think that it's at Home or End already.
      <input
        type="range"
        aria-label="Timeline"
        aria-valuetext={@clock}
        min="0"
        max={@last_notch}
        value={@notch}
        on.input={stage.wind_to(value * ticks_per_second)}
        on.keydown={
          if event.key is "Home" | "End" {
            event.prevent_default()
            stage.wind_to(if event.key == "Home" { 0 } else { stage.end })
          }
        }
      />
      <div class="marks">
        for k, mark in stage.marks key k {
          percent = F64(mark.tick) * 100.0 / F64(max(@last_notch, 1) * ticks_per_second)
          <span role="img" aria-label={words.mark(mark)} style.left="{percent}%"></span>
        }
      </div>
    </div>
    <p class="clock">{@clock}</p>
    <IconButton label="Copy link" icon={icons.link} on.click={stage.ask(:share)}/>
  </div>
}
