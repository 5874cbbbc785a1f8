// What the pointer and the keyboard do to the sheet.
import shading { Vec2, vec2 }
import extra/gestures { Motion, Pointers }
import ./rules/species { Species }
import ./stage

pub type Tool = beetle(Species) | knot | look

pub const all_tools: List<Tool> = [:beetle(:elm), :beetle(:ash), :beetle(:spruce), :knot, :look]

// A press does nothing until it turns out to be a tap, a drag or half of a pinch.
type Gesture = idle | pressed(at: Vec2) | drawing | panning

// An arrow key moves the sight this many pixels.
const sight_step: F32 = 8

pub var tool = Tool.beetle(:elm)

var pointers = Pointers()
var gesture = Gesture.idle

// The sight is the pixel that the keyboard points at. It's measured from the lens's middle, so
// that it stays in view when the window changes.
var sight_offset = Vec2.zero()
pub live sight = stage.lens.within_margins(stage.lens.middle() + @sight_offset)

pub fn choose(chosen: Tool) {
  @tool = chosen
  stage.ask(:stop_studying)
}

pub fn press(event: PointerEvent) {
  @pointers.press(event)
  is_plain = event.button == 0 and @pointers.count() == 1
  begin(if is_plain { :pressed(point_of(event)) } else { :panning })
}

pub fn move(event: PointerEvent) {
  if @tool is :look and @gesture is :idle { stage.ask(:study(point_of(event))) }
  motion = @pointers.move(event) else return
  if @gesture is :pressed(start) { begin_drag(start) }
  if @gesture is :drawing { stage.ask(:extend_tunnel(point_of(event))) } else { pan(motion) }
}

pub fn lift(event: PointerEvent) {
  if @pointers.lift(event) and @gesture is :pressed(at) { tap(at) }
  if @pointers.count() == 0 { begin(:idle) }
}

pub fn cancel(event: PointerEvent) {
  @pointers.cancel(event)
  begin(:idle)
}

pub fn pan(motion: Motion) {
  (middle, shift) = (vec2(F32(motion.x), F32(motion.y)), vec2(F32(motion.dx), F32(motion.dy)))
  stage.move_lens(middle - shift, middle, F32(motion.scale))
}

pub fn press_key(event: KeyEvent) {
  if @pointers.count() > 0 or event.ctrl or event.alt or event.meta { return }
  if arrow_direction(event.key) is some(toward) {
    move_sight(toward * sight_step, event.shift)
  } else if event.key is "Enter" | " " {
    begin(:idle)
    if not event.repeat { tap(stage.lens.to_sheet(@sight)) }
  } else {
    motion = gestures.key(event, F64(stage.lens.window.x), F64(stage.lens.window.y)) else return
    stage.move_lens(@sight, @sight, F32(motion.scale))
  }

  event.prevent_default()
}

// Ends a tunnel that the keyboard is drawing, but not one that a pointer is.
pub fn release_keys() {
  if @pointers.count() == 0 { begin(:idle) }
}

table arrow_direction(key: Str) -> Vec2? {
  "ArrowLeft"  => vec2(-1, 0)
  "ArrowRight" => vec2(1, 0)
  "ArrowUp"    => vec2(0, -1)
  "ArrowDown"  => vec2(0, 1)
  else         => none
}

// At the window's edge the sight stops, and a magnified sheet slides under it.
fn move_sight(step: Vec2, is_shift_held: Bool) {
  if not (is_shift_held and @tool is :beetle(_)) {
    begin(:idle)
  } else if @gesture is not :drawing {
    begin_drag(stage.lens.to_sheet(@sight))
  }

  wanted = @sight + step
  reached = stage.lens.within_margins(wanted)
  @sight_offset = reached - stage.lens.middle()
  stage.move_lens(wanted, reached, 1)

  point = stage.lens.to_sheet(reached)
  if @gesture is :drawing { stage.ask(:extend_tunnel(point)) }
  if @tool is :look { stage.ask(:study(point)) }
}

fn begin(next: Gesture) {
  if @gesture is :drawing { stage.ask(:finish_tunnel) }
  @gesture = next
}

fn begin_drag(start: Vec2) {
  if @tool is :beetle(species) {
    stage.ask(:start_tunnel(species, start))
    begin(:drawing)
  } else {
    begin(:panning)
  }
}

fn tap(at: Vec2) {
  match @tool {
    :beetle(species) => {
      stage.ask(:start_tunnel(species, at))
      stage.ask(:finish_tunnel)
    }
    :knot => stage.ask(:add_knot(at))
    :look => {
      stage.ask(:stop_studying)
      stage.ask(:study(at))
    }
  }
}

fn point_of(event: PointerEvent) -> Vec2 { stage.lens.to_sheet(vec2(F32(event.x), F32(event.y))) }
