// What the ranger says.
import ./rules/larva { Stage }
import ./rules/species { Species }
import ./story/scene { Refusal, ticks_per_second }
import ./story/story { Deed }
import ./tools { Tool }

pub table tool_name(tool: Tool) -> Str {
  :beetle(:elm)    => "Elm"
  :beetle(:ash)    => "Ash"
  :beetle(:spruce) => "Spruce"
  :knot            => "Knot"
  :look            => "Look"
}

pub table tool_hint(tool: Tool) -> Str {
  :beetle(:elm)    => "Draw a mother elm beetle's tunnel, or tap and she'll follow the grain."
  :beetle(:ash)    => "Draw a mother ash beetle's tunnel, or tap for two arms across the grain."
  :beetle(:spruce) => "Draw a mother spruce engraver's tunnel, or tap for a star of them."
  :knot            => "Tap to add a knot. It's too hard to eat, so larvae steer round it."
  :look            => "Point at a gallery for its story. Scroll or pinch to zoom, and drag to move."
}

pub const key_hint = "Arrows aim, Enter taps, Shift and arrows draw, and + and − zoom."

pub fn time(tick: Size) -> Text {
  seconds = tick / ticks_per_second
  "{seconds / 60}:{(seconds % 60).zero_pad(2)}"
}

pub fn mark(deed: Deed) -> Text {
  "{if deed.act is :add_knot(_) { "Knot" } else { "Tunnel" }} at {time(deed.tick)}"
}

pub table stage_name(stage: Stage) -> Str {
  :egg         => "Eggs"
  :feeding     => "Feeding"
  :crowded_out => "Crowded out"
  :pupa        => "In chambers"
  :flown       => "Flown"
}

pub table refusal(reason: Refusal) -> Str {
  :no_room_for_mother => "A mother needs uneaten bark to bore into."
  :no_room_for_knot   => "A knot needs a clear patch of bark."
}

pub table species_name(species: Species) -> Str {
  :elm    => "Elm beetle"
  :ash    => "Ash beetle"
  :spruce => "Spruce engraver"
}

pub table nursery_story(species: Species) -> Str {
  :elm    => "A mother is full grown when she arrives, so her tunnel is the one that never widens."
  :ash    => "She lays to left and right by turns, and seals each egg behind a plug of bark."
  :spruce => "In the wild, several mothers share one hall, and each bores an arm of the star."
}

pub table larva_story(stage: Stage) -> Str {
  :egg         => "An egg waits in its niche beside its mother's tunnel."
  :feeding     => "The rays show the bark that it senses. It turns to the white one, the roomiest."
  :crowded_out => "It was hemmed in before it had eaten enough, so it has no chamber."
  :pupa        => "It ate its fill and hollowed a chamber, where it's turning into a beetle."
  :flown       => "The grown beetle bored out through the hole in its chamber, and flew away."
}
