// What the ranger says.
import ./exhibit { Refusal }
import ./rules/larva { Stage }
import ./tools { Tool }

pub table tool_name(tool: Tool) -> Str {
  :beetle(:elm)    => "Elm"
  :beetle(:ash)    => "Ash"
  :beetle(:spruce) => "Spruce"
  :knot            => "Knot"
  :look            => "Look"
}

pub table tool_hint(tool: Tool) -> Str {
  :beetle(:elm)    => "Draw a mother elm beetle's tunnel, or tap and she'll follow the grain."
  :beetle(:ash)    => "Draw a mother ash beetle's tunnel, or tap for two arms across the grain."
  :beetle(:spruce) => "Draw a mother spruce engraver's tunnel, or tap for a star of them."
  :knot            => "Tap to add a knot. It's too hard to eat, so larvae steer round it."
  :look            => "Scroll or pinch to zoom, and drag to move about."
}

pub table stage_name(stage: Stage) -> Str {
  :egg         => "Eggs"
  :feeding     => "Feeding"
  :crowded_out => "Crowded out"
  :pupa        => "In chambers"
  :flown       => "Flown"
}

pub table refusal(reason: Refusal) -> Str {
  :no_room_for_mother => "A mother needs uneaten bark to bore into."
  :no_room_for_knot   => "A knot needs a clear patch of bark."
}
