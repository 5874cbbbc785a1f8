// What the pointer does to the sheet.
import shading { Vec2, vec2 }
import extra/gestures { Motion, Pointers }
import ./rules/species { Species }
import ./stage

pub type Tool = beetle(Species) | knot | look

// A press does nothing until it turns out to be a tap, a drag or half of a pinch.
type Gesture = idle | pressed(at: Vec2) | drawing | panning

pub var tool = Tool.beetle(:elm)

var pointers = Pointers()
var gesture = Gesture.idle

pub fn choose(chosen: Tool) {
  @tool = chosen
  stage.ask(:stop_studying)
}

pub fn press(event: PointerEvent) {
  @pointers.press(event)
  is_plain = event.button == 0 and @pointers.count() == 1
  begin(if is_plain { :pressed(point_of(event)) } else { :panning })
}

pub fn move(event: PointerEvent) {
  if @tool is :look and @gesture is :idle { stage.ask(:study(point_of(event))) }
  motion = @pointers.move(event) else return
  if @gesture is :pressed(start) { begin_drag(start) }
  if @gesture is :drawing { stage.ask(:extend_tunnel(point_of(event))) } else { pan(motion) }
}

pub fn lift(event: PointerEvent) {
  if @pointers.lift(event) and @gesture is :pressed(at) { tap(at) }
  if @pointers.count() == 0 { begin(:idle) }
}

pub fn cancel(event: PointerEvent) {
  @pointers.cancel(event)
  begin(:idle)
}

pub fn pan(motion: Motion) {
  (middle, shift) = (vec2(F32(motion.x), F32(motion.y)), vec2(F32(motion.dx), F32(motion.dy)))
  stage.move_lens(middle - shift, middle, F32(motion.scale))
}

fn begin(next: Gesture) {
  if @gesture is :drawing { stage.ask(:finish_tunnel) }
  @gesture = next
}

fn begin_drag(start: Vec2) {
  if @tool is :beetle(species) {
    stage.ask(:start_tunnel(species, start))
    begin(:drawing)
  } else {
    begin(:panning)
  }
}

fn tap(at: Vec2) {
  match @tool {
    :beetle(species) => {
      stage.ask(:start_tunnel(species, at))
      stage.ask(:finish_tunnel)
    }
    :knot => stage.ask(:add_knot(at))
    :look => {
      stage.ask(:stop_studying)
      stage.ask(:study(at))
    }
  }
}

fn point_of(event: PointerEvent) -> Vec2 { stage.lens.to_sheet(vec2(F32(event.x), F32(event.y))) }
