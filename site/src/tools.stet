// What the pointer does to the sheet.
import shading { Vec2, vec2 }
import ./rules/species { Species }
import ./stage

pub type Tool = beetle(Species) | knot

pub var tool = Tool.beetle(:elm)

pub fn choose(chosen: Tool) { @tool = chosen }

pub fn press(event: PointerEvent) {
  if event.button != 0 { return }
  match @tool {
    :beetle(species) => stage.ask(:start_tunnel(species, point_of(event)))
    :knot => stage.ask(:add_knot(point_of(event)))
  }
}

pub fn move(event: PointerEvent) { stage.ask(:extend_tunnel(point_of(event))) }

pub fn lift() { stage.ask(:finish_tunnel) }

fn point_of(event: PointerEvent) -> Vec2 { stage.lens.to_sheet(vec2(F32(event.x), F32(event.y))) }
