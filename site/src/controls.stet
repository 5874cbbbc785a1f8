// The title, the census and the toolbar.
import icons { Icon }
import extra/zoomable/buttons
import widgets/dialog
import ./printing
import ./stage { Pace }
import ./timeline { Timeline }
import ./tools { Tool }
import ./words

pub view Heading() {
  <header class="heading">
    <hgroup>
      <h1>"Under the Bark"</h1>
      // Every hint takes up its room, so that choosing a tool doesn't move the sheet.
      for k, tool in tools.all_tools key k {
        <p class="hint" class.unchosen={tool != tools.tool}>{words.tool_hint(tool)}</p>
      }
      <p class="hint keys" id="keys">{words.key_hint}</p>
    </hgroup>
    <Census/>
  </header>
}

view Census() {
  <dl class="census">
    for counted, count in stage.census {
      <div>
        <dt>{words.stage_name(counted)}</dt>
        <dd>{count}</dd>
      </div>
    }
  </dl>
}

pub view Dock() {
  <footer class="dock">
    <Timeline/>
    <ZoomButtons/>
    <Toolbar/>
  </footer>
}

view Toolbar() {
  <div class="toolbar">
    <div class="segmented" role="group" aria-label="Tool">
      <ToolButton tool={:beetle(:elm)} icon={icons.bug}/>
      <ToolButton tool={:beetle(:ash)} icon={icons.bug}/>
      <ToolButton tool={:beetle(:spruce)} icon={icons.bug}/>
      <ToolButton tool={:knot} icon={icons.shell}/>
      <ToolButton tool={:look} icon={icons.search}/>
    </div>
    <div class="segmented" role="group" aria-label="Pace">
      <PaceButton pace={:paused} label="Pause" icon={icons.pause}/>
      <PaceButton pace={:steady} label="Play" icon={icons.play}/>
      <PaceButton pace={:hurried} label="Hurry" icon={icons.fast_forward}/>
    </div>
    <label class="wild">
      <input
        type="checkbox"
        role="switch"
        checked={stage.welcomes_wild}
        on.change={stage.ask(:welcome_wild(checked))}
      />
      "Wild beetles"
    </label>
    <button class="primary ink" on.click={stage.ask(:ink(not stage.is_inked))}>
      <Icon name={icons.paint_roller}/>
      if stage.is_inked { "Wash" } else { "Ink" }
    </button>
    <IconButton label="Save a print" icon={icons.download} on.click={printing.save_print()}/>
    <IconButton label="Fresh sheet" icon={icons.rotate_ccw} on.click={await ask_for_fresh_sheet()}/>
  </div>
}

view ZoomButtons() {
  <div class="zoom">
    <buttons.Buttons
      can_zoom_in={stage.lens.can_zoom_in()}
      can_zoom_out={stage.lens.can_zoom_out()}
      on.zoom={stage.zoom(value)}
    />
  </div>
}

view ToolButton(tool: Tool, icon: icons.Drawing) {
  <button class="tool" aria-pressed={tools.tool == tool} on.click={tools.choose(tool)}>
    <Icon name={icon}/>
    {words.tool_name(tool)}
  </button>
}

view PaceButton(pace: Pace, label: Str, icon: icons.Drawing) {
  <IconButton
    label={label}
    icon={icon}
    aria-pressed={stage.pace == pace}
    on.click={stage.set_pace(pace)}
  />
}

pub view IconButton(label: Str, icon: icons.Drawing, ...button) {
  <button class="icon ghost" aria-label={label} data-tip={label} ...><Icon name={icon}/></button>
}

fn ask_for_fresh_sheet() {
  if stage.is_touched {
    question = "Put this sheet aside?"
    if not await dialog.confirm(
      question,
      detail: "What you drew on it will be gone.",
      accept: "Peel another",
    ) {
      return
    }
  }

  stage.ask(:fresh_sheet)
}
