import math { pi }
import shading { Vec2, direction, vec2 }
import ./rules/findings { Finding, examine }
import ./rules/larva { Stage }
import ./rules/mother { Mother }
import ./story/scene { Refusal }
import ./story/story { Deed }

fn Exhibit.run(edit self, seconds: Int) {
  for _ in 0..seconds * 60 { @step() }
}

test "the page opens on nurseries that are half grown" {
  exhibit = Exhibit.opening(each(1..8))
  expect exhibit.world().count_at(:feeding) >= 25 and not exhibit.is_touched
}

test "a sheet opens whatever number its address has" {
  // The first wild mother lands at tick 152, which is added to the number to shape her tunnel.
  exhibit = Exhibit.opening(each(Int.max_value() - 152, Int.max_value(), Int.min_value(), -1))
  expect exhibit.world().count_at(:feeding) >= 25
}

test "wild mothers keep coming, unless they're turned away" {
  var welcoming = Exhibit(3), closed = Exhibit(3)
  closed.carry_out(:welcome_wild(false))
  closed.carry_out(:fresh_sheet)
  welcoming.run(50)
  closed.run(100)
  for species in Species.all {
    expect welcoming.world().mothers.any(it => it.species == species)
  }

  expect closed.world().mothers.is_empty()
}

test "wild mothers leave the sheet to a visitor who's drawing" {
  var exhibit = Exhibit(1)
  exhibit.carry_out(:start_tunnel(:elm, vec2(600, 400)))
  exhibit.run(40)
  expect exhibit.world().mothers.size == 1
  exhibit.run(10)
  expect exhibit.world().mothers.size > 1
}

test "a visitor keeps their 45 seconds when they let the wild mothers back in" {
  var exhibit = Exhibit(1)
  exhibit.carry_out(:welcome_wild(false))
  exhibit.carry_out(:start_tunnel(:elm, vec2(600, 400)))
  exhibit.run(20)
  exhibit.carry_out(:welcome_wild(true))
  exhibit.run(25)
  expect exhibit.world().mothers.size == 1 and exhibit.world().arrival is none
  exhibit.run(1)
  expect exhibit.world().arrival is not none
}

test "a refused request leaves the sheet untouched" {
  var exhibit = Exhibit(1)
  expect exhibit.carry_out(:start_tunnel(:ash, vec2(-50, 400))) fails Refusal.no_room_for_mother
  expect exhibit.carry_out(:add_knot(vec2(1e9, 400))) fails Refusal.no_room_for_knot
  expect not exhibit.is_touched
}

test "left alone, a full sheet is inked and then replaced" {
  set_time_limit(120s)
  var exhibit = Exhibit(1)
  while not exhibit.is_inked() and exhibit.world().ticks < 60 * 600 { exhibit.step() }
  expect exhibit.is_inked() and exhibit.world().is_still() and exhibit.world().seed == 1
  exhibit.run(14)
  expect not exhibit.is_inked() and exhibit.world().seed == 2
}

test "a sheet that a visitor has drawn on, inked or is studying is never replaced" {
  set_time_limit(120s)
  var exhibit = Exhibit.opening(1)
  (at, study) = (vec2(1100, 400), Request.study(exhibit.world().mothers[0].at))
  exhibit.carry_out(
    each(Request.start_tunnel(:elm, at), Request.add_knot(at), Request.ink(true), study)
  )
  exhibit.run(620)
  expect exhibit.world().seed == 1
}

test "a sheet that's washed after it has inked itself stays, bare, until it's put aside" {
  set_time_limit(120s)
  var exhibit = Exhibit.opening(1)
  exhibit.run(201)
  expect exhibit.is_inked()
  exhibit.carry_out(:ink(false))
  exhibit.run(300)
  expect exhibit.world().seed == 1 and not exhibit.is_inked() and not exhibit.is_touched

  exhibit.carry_out(:fresh_sheet)
  while not exhibit.is_inked() and exhibit.world().ticks < 60 * 600 { exhibit.step() }
  expect exhibit.is_inked() and exhibit.world().seed == 2
  exhibit.run(14)
  expect exhibit.world().seed == 3
}

// Begins a stroke on the first sheet, with wild beetles off, and doesn't let go.
fn holding_stroke(species: Species, from: Vec2, to: Vec2) -> Exhibit {
  var exhibit = Exhibit.opening(1)
  exhibit.carry_out(:welcome_wild(false))
  exhibit.carry_out(:start_tunnel(species, from))
  exhibit.carry_out(:extend_tunnel(to))
  exhibit
}

// The mothers of the newest nursery, of whom there's one for each arm.
fn Exhibit.arms(self) -> List<Mother> {
  newest = @world().mothers.last() else panic("there's no nursery")
  @world().mothers.filter(mother => mother.gallery == newest.gallery)
}

fn Exhibit.eggs_laid(self) -> Int {
  gallery = @arms()[0].gallery
  @world().larvae.count(larva => larva.nursery == gallery)
}

test "after a stroke that's too short for eggs, a mother goes on to her own shape once it's let go" {
  (species, end, fewest, most) = each(
    (Species.elm, vec2(1110, 450), 1, 1),
    (Species.ash, vec2(1110, 450), 2, 2),
    (Species.spruce, vec2(1110, 450), 3, 5),
    (Species.spruce, vec2(1125, 450), 3, 5),
  )

  var exhibit = holding_stroke(species, vec2(1100, 450), end)
  if each(false, true) {
    exhibit.run(5)
    expect exhibit.arms().map(arm => arm.at) == [end - vec2(4, 0)] and exhibit.eggs_laid() == 0
  }

  exhibit.carry_out(:finish_tunnel)
  exhibit.run(20)
  expect fewest <= exhibit.arms().size <= most and exhibit.eggs_laid() >= 30
  expect exhibit.arms().all(arm => arm.has_stopped() and (arm.at - end).length() > 75)
}

test "a stroke that gives a few eggs is left at that" {
  (species, eggs) = each((Species.elm, 3), (Species.ash, 2))
  var exhibit = holding_stroke(species, vec2(1100, 450), vec2(1125, 450))
  exhibit.carry_out(:finish_tunnel)
  exhibit.run(20)
  expect exhibit.arms().map(arm => arm.at) == [vec2(1121, 450)] and exhibit.eggs_laid() == eggs
}

// `?sheet=1`, wound back to 0:00, with wild beetles then switched off.
pub fn bare_sheet() -> Exhibit {
  var exhibit = Exhibit.opening(1)
  exhibit.go_to(0)
  exhibit.carry_out(:welcome_wild(false))
  exhibit
}

// Moves the hand along a path, which goes from 0 to 1, while the sheet plays.
pub fn move_hand(
  edit exhibit: Exhibit,
  seconds: Int,
  path: fn(F32) -> Vec2,
  reports_a_tick: Int = 1,
) {
  reports = seconds * 60 * reports_a_tick
  for report in 0..reports {
    if report % reports_a_tick == 0 { exhibit.step() }
    exhibit.carry_out(:extend_tunnel(path(F32(report + 1) / F32(reports))))
  }
}

test "a mother follows a hand that's still moving, and stops just short of where it's lifted" {
  var exhibit = bare_sheet()
  exhibit.carry_out(:start_tunnel(:elm, vec2(1100, 450)))
  move_hand(edit exhibit, 5, along => vec2(1100 - 50 * along, 450))
  expect (exhibit.arms()[0].at - vec2(1055, 450)).length() <= 3
  move_hand(edit exhibit, 5, along => vec2(1050 - 50 * along, 450))
  exhibit.carry_out(:finish_tunnel)
  exhibit.run(5)
  expect exhibit.arms().map(arm => arm.at) == [vec2(1004, 450)]
}

test "a mother follows a hand round a half circle" {
  var exhibit = bare_sheet()
  exhibit.carry_out(:start_tunnel(:elm, vec2(660, 400)))
  move_hand(edit exhibit, 6, along => vec2(600, 400) + direction(along * pi) * 60)
  exhibit.carry_out(:finish_tunnel)
  exhibit.run(5)
  [mother] = exhibit.arms() else panic("she has gone her own way")
  expect mother.trail.all(at => 57 <= (at - vec2(600, 400)).length() <= 63)
  expect mother.has_stopped() and (mother.at - vec2(540, 405)).length() <= 3
}

test "a short stroke that's drawn slowly still gets its eggs" {
  var exhibit = bare_sheet()
  (species, length) = (each(Species.all), F32(each(5, 6, 7, 12, 18)))
  exhibit.carry_out(:start_tunnel(species, vec2(1100, 450)))
  move_hand(edit exhibit, 2, along => vec2(1100 + length * along, 450))
  exhibit.carry_out(:finish_tunnel)
  exhibit.run(9)
  expect exhibit.eggs_laid() >= 30
}

test "however a stroke is let go, she bores the last bits of it" {
  var exhibit = holding_stroke(:elm, vec2(1100, 450), vec2(1050, 450))
  exhibit.carry_out(:extend_tunnel(vec2(1048, 450)))
  exhibit.run(3)
  expect exhibit.arms()[0].at == vec2(1054, 450)
  exhibit.carry_out(each(Request.finish_tunnel, Request.wind_to(1500), Request.undo))
  exhibit.carry_out(:redo)
  exhibit.run(3)
  expect exhibit.arms()[0].at == vec2(1052, 450)
}

test "a tap gives a whole nursery" {
  var exhibit = holding_stroke(:elm, vec2(1100, 450), vec2(1100, 450))
  exhibit.carry_out(:finish_tunnel)
  exhibit.run(20)
  expect exhibit.eggs_laid() == 48
}

test "a mother who's blocked before she has laid stays where she is" {
  var exhibit = holding_stroke(:elm, vec2(1000, 65), vec2(1000, 0))
  exhibit.carry_out(:finish_tunnel)
  exhibit.run(20)
  expect exhibit.arms().map(arm => arm.at.map(x => x.round())) == [vec2(1000, 56)]
  expect exhibit.eggs_laid() == 0
}

// Eggs, feeding, crowded out, in chambers and flown.
fn Exhibit.census(self) -> List<Int> { Stage.all.map(stage => @world().count_at(stage)) }

// The opening of the first sheet, with wild beetles off and an elm mother tapped in at 0:30.
pub fn elm_story() -> Exhibit {
  var exhibit = Exhibit.opening(1)
  exhibit.carry_out(:welcome_wild(false))
  exhibit.run(7)
  exhibit.tap(:elm, vec2(1100, 450))
  exhibit.run(50)
  exhibit
}

fn Exhibit.tap(edit self, species: Species, at: Vec2) {
  @carry_out(:start_tunnel(species, at))
  @carry_out(:finish_tunnel)
}

test "the first sheet grows as it always has" {
  expect elm_story().census() == [0, 0, 41, 0, 118]
  var exhibit = Exhibit.opening(1)
  exhibit.run(97)
  expect exhibit.census() == [0, 15, 316, 22, 298]
}

test "no wild mother comes to a sheet that has inked itself, until it's washed" {
  set_time_limit(120s)
  var exhibit = Exhibit.opening(1)
  exhibit.run(201)
  exhibit.carry_out(:magnify)
  exhibit.run(176)
  expect exhibit.is_inked() and exhibit.census() == [0, 0, 463, 0, 387]
  exhibit.carry_out(:ink(false))
  exhibit.run(300)
  expect exhibit.census() == [0, 0, 541, 0, 408]
}

fn Exhibit.go_to(edit self, seconds: Size) { @carry_out(:wind_to(seconds * 60)) }

// The moment on show and the story's end, in seconds.
fn Exhibit.clock(self) -> (F64, F64) { (F64(@reel.now()) / 60.0, F64(@reel.story.end) / 60.0) }

fn Exhibit.marks(self) -> List<Int> { @reel.story.marks().map(mark => mark.tick / 60) }

fn Exhibit.study(edit self, at: Vec2) -> Finding? {
  @carry_out(:study(at))
  examine(@world(), try @studied)
}

test "the elm story can be wound to any moment, and told again" {
  var exhibit = elm_story()
  (first_time, spot) = (copy exhibit.scene(), vec2(1040, 510))
  expect exhibit.study(vec2(1100, 450)) == Finding.nursery(:elm, 35, 25)

  exhibit.go_to(50)
  expect exhibit.census() == [0, 27, 39, 0, 93] and exhibit.studied is not none
  expect exhibit.world().sheet.under(spot) is :eaten(_)
  exhibit.go_to(30)
  expect exhibit.studied is not none
  exhibit.go_to(10)
  expect exhibit.census() == [9, 44, 2, 0, 0] and exhibit.studied is none
  exhibit.go_to(35)
  expect exhibit.census() == [14, 21, 31, 93, 0] and exhibit.world().sheet.under(spot) is :bark

  exhibit.go_to(0)
  expect exhibit.world() == World(1) and exhibit.world().knots.size == 4
  expect exhibit.scene().welcomes_wild and exhibit.marks() == [30]
  exhibit.run(80)
  expect exhibit.scene() == first_time and exhibit.clock() == (80.0, 80.0)
  exhibit.run(1)
  expect exhibit.clock() == (81.0, 81.0)
}

// The elm story, with a knot added at 0:35 and played on to 1:20.
fn knotted_story() -> Exhibit {
  var exhibit = elm_story()
  exhibit.go_to(50)
  expect exhibit.carry_out(:add_knot(vec2(1040, 510))) fails Refusal.no_room_for_knot
  expect exhibit.clock() == (50.0, 80.0)
  exhibit.go_to(35)
  exhibit.carry_out(:add_knot(vec2(1040, 510)))
  expect exhibit.clock() == (35.0, 35.0)
  exhibit.run(45)
  exhibit
}

test "a knot in the past drops all that was later, unless it's refused" {
  var exhibit = knotted_story()
  expect exhibit.census() == [0, 0, 49, 0, 110] and exhibit.marks() == [30, 35]
  expect exhibit.study(vec2(1100, 450)) is some(:nursery(:elm, _, 17))
}

test "wild mothers give a visitor their turn in the past too, and can be turned away there" {
  var exhibit = Exhibit.opening(1)
  exhibit.run(97)
  exhibit.go_to(30)
  exhibit.tap(:elm, vec2(1100, 450))
  for _ in 0..45 * 60 {
    was_flying = exhibit.world().arrival is not none
    exhibit.step()
    expect was_flying or exhibit.world().arrival is none
  }

  exhibit.run(5)
  expect exhibit.census() == [21, 0, 129, 0, 150]

  exhibit.go_to(0)
  exhibit.carry_out(:welcome_wild(false))
  exhibit.run(60)
  expect exhibit.world().sheet.galleries.is_empty() and exhibit.clock() == (60.0, 60.0)
}

// An elm mother is led steadily from (1100, 450) at 0:30 to (1000, 450) at 0:40.
pub fn drawn_story() -> Exhibit {
  var exhibit = Exhibit.opening(1)
  exhibit.carry_out(:welcome_wild(false))
  exhibit.run(7)
  exhibit.carry_out(:start_tunnel(:elm, vec2(1100, 450)))
  for tick in 1..=600 {
    exhibit.step()
    exhibit.carry_out(:extend_tunnel(vec2(1100 - F32(tick) / 6, 450)))
  }

  exhibit.carry_out(:finish_tunnel)
  exhibit.run(40)
  exhibit
}

test "a stroke is replayed at its own pace, and a change in the middle of it lets it go" {
  var exhibit = drawn_story()
  first_time = copy exhibit.scene()
  expect exhibit.arms()[0].at == vec2(1004, 450)
  exhibit.go_to(25)
  exhibit.run(55)
  expect exhibit.scene() == first_time

  exhibit.go_to(35)
  exhibit.carry_out(each(Request.add_knot(vec2(200, 200)), Request.welcome_wild(true)))
  expect exhibit.world().guided is none
  exhibit.run(10)
  expect (exhibit.arms()[0].at - vec2(1050, 450)).length() <= 5
}

test "a drag that's refused doesn't lead a mother who's being replayed, or let her go" {
  var exhibit = drawn_story()
  exhibit.go_to(35)
  before = copy exhibit.reel
  expect exhibit.carry_out(:start_tunnel(:ash, vec2(1100, 450))) fails Refusal.no_room_for_mother
  exhibit.carry_out(:extend_tunnel(vec2(1100, 600)))
  exhibit.carry_out(:finish_tunnel)
  expect exhibit.reel == before
}

test "winding lets go of a stroke that's held, and the rest of that drag does nothing" {
  var exhibit = holding_stroke(:elm, vec2(1100, 450), vec2(1000, 450))
  exhibit.run(2)
  exhibit.go_to(24)
  exhibit.carry_out(:extend_tunnel(vec2(1100, 600)))
  exhibit.carry_out(:finish_tunnel)
  expect exhibit.clock() == (24.0, 25.0)
  expect exhibit.reel.story.deeds.last() == Deed { tick: 25 * 60, act: :finish_tunnel }
}

test "a stroke goes on being held while the switch is flipped" {
  var exhibit = holding_stroke(:elm, vec2(1100, 450), vec2(1050, 450))
  exhibit.carry_out(:welcome_wild(true))
  exhibit.carry_out(:extend_tunnel(vec2(1000, 450)))
  exhibit.run(10)
  expect exhibit.arms()[0].at == vec2(1004, 450)
}

test "neither a finale's ink nor washing it off alters what has happened" {
  set_time_limit(120s)
  var exhibit = Exhibit.opening(1)
  exhibit.run(201)
  exhibit.carry_out(:magnify)
  exhibit.run(176)
  first_time = copy exhibit.scene()

  exhibit.go_to(each(180, 60))
  expect exhibit.is_inked()
  is_washed = each(true, false)
  if is_washed { exhibit.carry_out(:ink(false)) }
  while not exhibit.reel.is_at_end() { exhibit.step() }
  expect exhibit.scene() == first_time and exhibit.census() == [0, 0, 463, 0, 387]

  exhibit.run(300)
  expect exhibit.census() == if is_washed { [0, 0, 541, 0, 408] } else { [0, 0, 463, 0, 387] }
}

test "a fresh sheet's story begins as that sheet did" {
  var exhibit = Exhibit.opening(1)
  exhibit.carry_out(:welcome_wild(each(true, false)))
  exhibit.carry_out(:fresh_sheet)
  expect exhibit.clock() == (0.0, 0.0)
  exhibit.run(60)
  first_time = copy exhibit.scene()
  exhibit.go_to(0)
  exhibit.go_to(60)
  expect exhibit.scene() == first_time
}

test "Undo brings back the future that a change dropped, and Redo what Undo left" {
  var exhibit = knotted_story()
  knotted = copy exhibit.scene()
  exhibit.carry_out(:undo)
  expect exhibit.clock() == (35.0, 80.0) and exhibit.world().knots.size == 4
  exhibit.go_to(80)
  expect exhibit.scene() == elm_story().scene()
  exhibit.carry_out(:redo)
  expect exhibit.clock() == (80.0, 80.0) and exhibit.scene() == knotted and not exhibit.can_redo()

  exhibit.carry_out(:undo)
  expect exhibit.clock() == (35.0, 80.0)
  exhibit.carry_out(:undo)
  expect exhibit.clock() == (30.0, 30.0) and exhibit.marks().is_empty()
  exhibit.run(50)
  expect exhibit.census() == [0, 0, 31, 0, 93] and exhibit.is_touched

  expect exhibit.can_undo() and exhibit.can_redo()
  exhibit.carry_out(:fresh_sheet)
  expect not exhibit.can_undo() and not exhibit.can_redo()
}

test "Undo brings back the wild mothers whom a tunnel kept away" {
  var exhibit = Exhibit.opening(1)
  exhibit.run(97)
  exhibit.go_to(30)
  exhibit.tap(:elm, vec2(1100, 450))
  exhibit.run(50)
  exhibit.carry_out(:undo)
  expect exhibit.clock() == (30.0, 120.0)
  exhibit.go_to(60)
  expect exhibit.census() == [12, 89, 105, 0, 145]
}

test "Undo takes a whole stroke at a time" {
  var exhibit = drawn_story()
  exhibit.go_to(35)
  exhibit.carry_out(:add_knot(vec2(200, 200)))
  exhibit.run(10)
  exhibit.carry_out(:undo)
  exhibit.go_to(80)
  expect exhibit.arms()[0].at == vec2(1004, 450)
  exhibit.carry_out(:undo)
  expect exhibit.clock() == (30.0, 30.0) and exhibit.world().sheet.under(vec2(1100, 450)) is :bark
}

test "a mother isn't left waiting when Undo returns to the middle of her stroke" {
  var exhibit = holding_stroke(:elm, vec2(1100, 450), vec2(1110, 450))
  exhibit.carry_out(:welcome_wild(true))
  exhibit.carry_out(:undo)
  exhibit.run(20)
  expect exhibit.eggs_laid() >= 30
}

test "Redo doesn't move a note to another story's gallery" {
  var exhibit = Exhibit(1)
  exhibit.tap(:elm, vec2(1100, 450))
  exhibit.run(5)
  exhibit.carry_out(:undo)
  exhibit.run(5)
  expect exhibit.study(exhibit.world().mothers[0].trail[0]) is not none and exhibit.studied == 0
  exhibit.carry_out(:redo)
  expect exhibit.studied is none
}

test "time never inks a sheet whose story has been used" {
  set_time_limit(120s)
  var exhibit = Exhibit.opening(1)
  exhibit.carry_out(:welcome_wild(false))
  exhibit.carry_out(each(Request.wind_to(60), Request.undo))
  exhibit.run(300)
  expect exhibit.world().seed == 1 and not exhibit.is_inked() and not exhibit.is_touched
}
