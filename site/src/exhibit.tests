import shading { Vec2, vec2 }
import ./rules/larva { Stage }
import ./rules/mother { Mother }
import ./story/scene { Refusal }

fn Exhibit.run(edit self, seconds: Int) {
  for _ in 0..seconds * 60 { @step() }
}

test "the page opens on nurseries that are half grown" {
  exhibit = Exhibit.opening(each(1..8))
  expect exhibit.world().count_at(:feeding) >= 25 and not exhibit.is_touched
}

test "a sheet opens whatever number its address has" {
  // The first wild mother lands at tick 152, which is added to the number to shape her tunnel.
  exhibit = Exhibit.opening(each(Int.max_value() - 152, Int.max_value(), Int.min_value(), -1))
  expect exhibit.world().count_at(:feeding) >= 25
}

test "wild mothers keep coming, unless they're turned away" {
  var welcoming = Exhibit(3), closed = Exhibit(3)
  closed.carry_out(:welcome_wild(false))
  closed.carry_out(:fresh_sheet)
  welcoming.run(50)
  closed.run(100)
  for species in Species.all {
    expect welcoming.world().mothers.any(it => it.species == species)
  }

  expect closed.world().mothers.is_empty()
}

test "wild mothers leave the sheet to a visitor who's drawing" {
  var exhibit = Exhibit(1)
  exhibit.carry_out(:start_tunnel(:elm, vec2(600, 400)))
  exhibit.run(40)
  expect exhibit.world().mothers.size == 1
  exhibit.run(10)
  expect exhibit.world().mothers.size > 1
}

test "a visitor keeps their 45 seconds when they let the wild mothers back in" {
  var exhibit = Exhibit(1)
  exhibit.carry_out(:welcome_wild(false))
  exhibit.carry_out(:start_tunnel(:elm, vec2(600, 400)))
  exhibit.run(20)
  exhibit.carry_out(:welcome_wild(true))
  exhibit.run(25)
  expect exhibit.world().mothers.size == 1 and exhibit.world().arrival is none
  exhibit.run(1)
  expect exhibit.world().arrival is not none
}

test "a refused request leaves the sheet untouched" {
  var exhibit = Exhibit(1)
  expect exhibit.carry_out(:start_tunnel(:ash, vec2(-50, 400))) fails Refusal.no_room_for_mother
  expect exhibit.carry_out(:add_knot(vec2(1e9, 400))) fails Refusal.no_room_for_knot
  expect not exhibit.is_touched
}

test "left alone, a full sheet is inked and then replaced" {
  set_time_limit(120s)
  var exhibit = Exhibit(1)
  while not exhibit.is_inked() and exhibit.world().ticks < 60 * 600 { exhibit.step() }
  expect exhibit.is_inked() and exhibit.world().is_still() and exhibit.world().seed == 1
  exhibit.run(14)
  expect not exhibit.is_inked() and exhibit.world().seed == 2
}

test "a sheet that a visitor has drawn on, inked or is studying is never replaced" {
  set_time_limit(120s)
  var exhibit = Exhibit.opening(1)
  (at, study) = (vec2(1100, 400), Request.study(exhibit.world().mothers[0].at))
  exhibit.carry_out(
    each(Request.start_tunnel(:elm, at), Request.add_knot(at), Request.ink(true), study)
  )
  exhibit.run(620)
  expect exhibit.world().seed == 1
}

test "a sheet that's washed after it has inked itself stays, bare, until it's put aside" {
  set_time_limit(120s)
  var exhibit = Exhibit.opening(1)
  exhibit.run(201)
  expect exhibit.is_inked()
  exhibit.carry_out(:ink(false))
  exhibit.run(300)
  expect exhibit.world().seed == 1 and not exhibit.is_inked() and not exhibit.is_touched

  exhibit.carry_out(:fresh_sheet)
  while not exhibit.is_inked() and exhibit.world().ticks < 60 * 600 { exhibit.step() }
  expect exhibit.is_inked() and exhibit.world().seed == 2
  exhibit.run(14)
  expect exhibit.world().seed == 3
}

// Begins a stroke on the first sheet, with wild beetles off, and doesn't let go.
fn holding_stroke(species: Species, from: Vec2, to: Vec2) -> Exhibit {
  var exhibit = Exhibit.opening(1)
  exhibit.carry_out(:welcome_wild(false))
  exhibit.carry_out(:start_tunnel(species, from))
  exhibit.carry_out(:extend_tunnel(to))
  exhibit
}

// The mothers of the newest nursery, of whom there's one for each arm.
fn Exhibit.arms(self) -> List<Mother> {
  newest = @world().mothers.last() else panic("there's no nursery")
  @world().mothers.filter(mother => mother.gallery == newest.gallery)
}

fn Exhibit.eggs_laid(self) -> Int {
  gallery = @arms()[0].gallery
  @world().larvae.count(larva => larva.nursery == gallery)
}

test "after a stroke that's too short for eggs, a mother goes on to her own shape once it's let go" {
  (species, end, fewest, most) = each(
    (Species.elm, vec2(1110, 450), 1, 1),
    (Species.ash, vec2(1110, 450), 2, 2),
    (Species.spruce, vec2(1110, 450), 3, 5),
    (Species.spruce, vec2(1125, 450), 3, 5),
  )

  var exhibit = holding_stroke(species, vec2(1100, 450), end)
  if each(false, true) {
    exhibit.run(5)
    expect exhibit.arms().map(arm => arm.at) == [end - vec2(4, 0)] and exhibit.eggs_laid() == 0
  }

  exhibit.carry_out(:finish_tunnel)
  exhibit.run(20)
  expect fewest <= exhibit.arms().size <= most and exhibit.eggs_laid() >= 30
  expect exhibit.arms().all(arm => arm.has_stopped() and (arm.at - end).length() > 75)
}

test "a stroke that gives a few eggs is left at that" {
  (species, eggs) = each((Species.elm, 3), (Species.ash, 2))
  var exhibit = holding_stroke(species, vec2(1100, 450), vec2(1125, 450))
  exhibit.carry_out(:finish_tunnel)
  exhibit.run(20)
  expect exhibit.arms().map(arm => arm.at) == [vec2(1121, 450)] and exhibit.eggs_laid() == eggs
}

test "a tap gives a whole nursery" {
  var exhibit = holding_stroke(:elm, vec2(1100, 450), vec2(1100, 450))
  exhibit.carry_out(:finish_tunnel)
  exhibit.run(20)
  expect exhibit.eggs_laid() == 48
}

test "a mother who's blocked before she has laid stays where she is" {
  var exhibit = holding_stroke(:elm, vec2(1000, 65), vec2(1000, 0))
  exhibit.carry_out(:finish_tunnel)
  exhibit.run(20)
  expect exhibit.arms().map(arm => arm.at.map(x => x.round())) == [vec2(1000, 56)]
  expect exhibit.eggs_laid() == 0
}

// Eggs, feeding, crowded out, in chambers and flown.
fn Exhibit.census(self) -> List<Int> { Stage.all.map(stage => @world().count_at(stage)) }

// The opening of the first sheet, with wild beetles off and an elm mother tapped in at 0:30.
pub fn elm_story() -> Exhibit {
  var exhibit = Exhibit.opening(1)
  exhibit.carry_out(:welcome_wild(false))
  exhibit.run(7)
  exhibit.tap(:elm, vec2(1100, 450))
  exhibit.run(50)
  exhibit
}

fn Exhibit.tap(edit self, species: Species, at: Vec2) {
  @carry_out(:start_tunnel(species, at))
  @carry_out(:finish_tunnel)
}

test "the first sheet grows as it always has" {
  expect elm_story().census() == [0, 0, 41, 0, 118]
  var exhibit = Exhibit.opening(1)
  exhibit.run(97)
  expect exhibit.census() == [0, 15, 316, 22, 298]
}

test "no wild mother comes to a sheet that has inked itself, until it's washed" {
  set_time_limit(120s)
  var exhibit = Exhibit.opening(1)
  exhibit.run(201)
  exhibit.carry_out(:magnify)
  exhibit.run(176)
  expect exhibit.is_inked() and exhibit.census() == [0, 0, 463, 0, 387]
  exhibit.carry_out(:ink(false))
  exhibit.run(300)
  expect exhibit.census() == [0, 0, 541, 0, 408]
}
