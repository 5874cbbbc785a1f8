// The sheet that's on show, and what a visitor can ask of it.
import shading { Vec2 }
import ./rules/disc { Disc }
import ./rules/findings { gallery_near }
import ./rules/sheet { GalleryId, carries_on }
import ./rules/species { Species }
import ./rules/world { World }
import ./story/reel { Reel }
import ./story/scene { Act, Outset, Scene, Wait, ticks_per_second, visitors_turn }
import ./story/story { Place, Story }
import ./story/stroke { Stroke }

pub type Request =
  | start_tunnel(species: Species, at: Vec2)
  | extend_tunnel(to: Vec2)
  | finish_tunnel
  | add_knot(at: Vec2)
  | welcome_wild(Bool)
  | ink(Bool)
  | magnify
  | study(at: Vec2)
  | stop_studying
  | wind_to(tick: Size)
  | undo
  | redo
  | share
  | fresh_sheet

const head_start = 23 * ticks_per_second

// A finale is a print that the exhibit makes by itself, before it goes on to the next sheet.
type Inking = bare | print | finale

// A change that's been taken back: where Undo went, and where it came from.
data Undone { before: Place, left: Place }

// `is_touched` says whether the visitor has ever added anything to this sheet, and `is_kept`
// whether they've washed it, magnified it or used its story. `held` is the stroke that their hand
// is on, which is never one that's being replayed. `undoable` has the place just before each of
// their changes.
pub type Exhibit {
  pub readonly reel: Reel,
  pub readonly is_touched: Bool = false,
  pub readonly studied: GalleryId? = none,
  is_kept: Bool = false,
  held: Stroke? = none,
  inking: Inking = :bare,
  undoable: List<Place> = [],
  redoable: List<Undone> = [],
}
  claim if @is_holding() { @reel.is_at_end() and @redoable.is_empty() }
  // An eaten bit stays with its gallery until the reel is spliced or the sheet is replaced. The
  // picture knows those by the count of splices and by the seed.
  claim every method {
    if @world().seed != old @world().seed {
      @world().sheet.galleries.is_empty()
    } else {
      @reel.splices > old @reel.splices
        or (@reel.splices == old @reel.splices and carries_on(old @world().sheet, @world().sheet))
    }
  }
  // It's never forgotten that a visitor has added to this sheet, or has kept it.
  claim every method {
    if @world().seed == old @world().seed and old @is_touched { @is_touched }
  }
  claim every method {
    if @world().seed == old @world().seed and old @is_kept { @is_kept }
  }

pub fn Exhibit.new(seed: Int) -> Exhibit { Exhibit { reel: Reel(Story(Outset { seed })) } }

// A sheet whose first nurseries are under way, so that there's something to see at once.
pub fn Exhibit.opening(seed: Int) -> Exhibit {
  var exhibit = Exhibit(seed)
  for _ in 0..head_start { exhibit.step() }
  exhibit
}

// The first moment of a story that was told elsewhere.
pub fn Exhibit.telling(story: Story) -> Exhibit {
  claim result.is_kept and not result.is_touched and not result.is_inked() and not result.can_undo()

  Exhibit { reel: Reel(story), is_kept: true }
}

pub fn Exhibit.scene(self) -> read Scene { @reel.scene() }
pub fn Exhibit.world(self) -> read World { @reel.scene().world }
pub fn Exhibit.is_inked(self) -> Bool { @inking is not :bare }
pub fn Exhibit.can_undo(self) -> Bool { not @undoable.is_empty() }
pub fn Exhibit.can_redo(self) -> Bool { not @redoable.is_empty() }
fn Exhibit.is_holding(self) -> Bool { @held is not none }

pub fn Exhibit.carry_out(edit self, request: Request) {
  claim (@world().seed != old @world().seed) == (request is :fresh_sheet)

  // Adding to the sheet begins a visitor's turn, and no request cuts it short or sends a mother,
  // except by showing another moment.
  claim if succeeds and request is :start_tunnel(_, _) | :add_knot(_) {
    @is_touched and @scene().wait == visitors_turn
  }

  claim if request is not :wind_to(_) | :undo | :redo {
    @scene().wait >= old @scene().wait
      and (old @world().arrival is not none or @world().arrival is none)
  }

  // Washing, magnifying or using its story keeps this sheet and no other, and isn't adding to it.
  claim if request is :ink(false) | :magnify | :share | :wind_to(_) | :undo | :redo {
    succeeds and @is_kept and @is_touched == old @is_touched
  } else {
    @is_kept == (old @is_kept and request is not :fresh_sheet)
  }

  // No request but inking or washing changes how the same sheet is inked.
  claim if request is not :ink(_) | :fresh_sheet { @inking == old @inking }

  // A refusal drops nothing, and nor does looking, zooming, inking, washing or copying a link.
  claim if fails { identical(self, old self) }
  claim if request is :ink(_) | :magnify | :study(_) | :stop_studying | :share {
    identical(@reel, old @reel)
  }

  // No other request splices the reel, so none brings back a bit that's been eaten.
  claim request is :wind_to(_) | :undo | :redo | :fresh_sheet or @reel.splices == old @reel.splices

  // A stroke is simplified as it's drawn, and never afterward, so what's been bored stays as it is.
  claim if request is :extend_tunnel(_) | :finish_tunnel {
    @reel.now() == old @reel.now()
      and @reel.story.keeps(old @reel.story, old @reel.story.end)
      and (old @is_holding() or identical(@reel, old @reel))
  }

  // Winding shows the moment that's asked for. It only changes the story by letting go of a stroke.
  claim if request is :wind_to(tick) {
    @reel.now() == min(tick, old @reel.story.end)
      and @reel.story.end == old @reel.story.end
      and @reel.story.keeps(old @reel.story, old @reel.story.end)
      and (old @is_holding() or identical(@reel.story, old @reel.story))
      and not @is_holding()
  }

  // A change ends the story at this moment and keeps its past. It's the next thing to be undone.
  claim if succeeds and old @is_changed_by(request) {
    @reel.now() == old @reel.now()
      and @reel.is_at_end()
      and @reel.story.keeps(old @reel.story, @reel.now())
      and identical(@undoable, old @undoable + [old @reel.place()])
      and @redoable.is_empty()
  }

  // Undo returns to the place before the latest change, and Redo to the one that Undo left.
  claim if request is :undo and old @undoable.last() is some(before) {
    identical(@reel.place(), before)
      and identical(@undoable + [before], old @undoable)
      and @redoable.last() is some(undone)
      and identical(@redoable, old @redoable + [undone])
      and identical(undone.before, before)
      and (old @is_holding() or identical(undone.left, old @reel.place()))
  }

  claim if request is :redo and old @redoable.last() is some(undone) {
    identical(@reel.place(), undone.left)
      and identical(@redoable + [undone], old @redoable)
      and identical(@undoable, old @undoable + [undone.before])
  }

  claim if request is not :undo | :redo | :fresh_sheet and not old @is_changed_by(request) {
    identical(@undoable, old @undoable) and identical(@redoable, old @redoable)
  }

  match request {
    :start_tunnel(species, at) => @add(:start_tunnel(species, at))
    :extend_tunnel(to) => @lead(to)
    :finish_tunnel => @let_go()
    :add_knot(at) => @add(:add_knot(at))
    :welcome_wild(are_welcome) => if are_welcome != @scene().welcomes_wild {
      @change(:welcome_wild(are_welcome))
    }
    :ink(true) => @inking = :print
    :ink(false) => (@inking, @is_kept) = (:bare, true)
    :magnify | :share => @is_kept = true
    :study(at) => if gallery_near(@world().sheet, at) is some(id) { @studied = id }
    :stop_studying => @studied = none
    :wind_to(tick) => @wind_to(tick)
    :undo => @undo()
    :redo => @redo()
    :fresh_sheet => @peel_next_sheet(visitors_turn)
  }
}

spec fn Exhibit.is_changed_by(self, request: Request) -> Bool {
  request is :start_tunnel(_, _) | :add_knot(_)
    or (request is :welcome_wild(are_welcome) and are_welcome != @scene().welcomes_wild)
}

fn Exhibit.peel_next_sheet(edit self, wait: Wait) {
  outset = Outset { seed: @world().seed +% 1, welcomes_wild: @scene().welcomes_wild, wait }
  self = Exhibit { reel: Reel(Story(outset)) }
}

fn Exhibit.add(edit self, act: Act) {
  @change(act)
  @is_touched = true
}

fn Exhibit.change(edit self, act: Act) {
  before = @reel.place()
  @reel.record(act)
  @undoable.push(before)
  @redoable.clear()
  if act is :start_tunnel(_, at) { @held = Stroke(at) }
  @end_unheld_stroke()
}

fn Exhibit.lead(edit self, hand: Vec2) {
  if edit @held is some(stroke) and stroke.follow(hand) is some(point) {
    @record(:extend_tunnel(point))
  }
}

fn Exhibit.let_go(edit self) {
  var stroke = @held.take() else return
  if stroke.catch_up() is some(point) { @record(:extend_tunnel(point)) }
  @end_unheld_stroke()
}

// At the story's end, a mother doesn't wait for more of a stroke that nobody is holding.
fn Exhibit.end_unheld_stroke(edit self) {
  proved require @reel.is_at_end()

  if @world().guided is not none and not @is_holding() { @record(:finish_tunnel) }
}

fn Exhibit.record(edit self, act: Act) {
  // So nothing but a visitor's change ever drops a future.
  proved require @reel.is_at_end()

  @reel.record(act) catch _ { panic("only a tunnel or a knot is ever refused") }
}

fn Exhibit.wind_to(edit self, tick: Size) {
  @let_go()
  noted = @noted_bite()
  @reel.wind_to(min(tick, @reel.story.end))
  @find_note(noted)
  @is_kept = true
}

fn Exhibit.undo(edit self) {
  @let_go()
  @is_kept = true
  before = @undoable.pop() else return
  @redoable.push(Undone { before, left: @reel.place() })
  @return_to(before)
}

fn Exhibit.redo(edit self) {
  @is_kept = true
  undone = @redoable.pop() else return
  @undoable.push(undone.before)
  @return_to(undone.left)
}

fn Exhibit.return_to(edit self, place: Place) {
  proved require not @is_holding()

  noted = @noted_bite()
  @reel.return_to(place)
  @find_note(noted)
}

// The note's gallery is known by its first bite, since another story may give its id to another.
fn Exhibit.noted_bite(self) -> Disc? { copy @world().sheet.galleries[try @studied].bites[0] }

fn Exhibit.find_note(edit self, first_bite: Disc?) {
  @studied = @world().sheet.galleries.find_where(gallery => gallery.bites[0] == first_bite)
}

pub fn Exhibit.step(edit self) {
  // Time never inks, washes or replaces a sheet that a visitor has added to, kept or inked, or is
  // studying. It doesn't undo any of those either, so that goes for every later tick.
  claim if old (@is_touched or @is_kept or @inking is :print or @studied is not none) {
    @world().seed == old @world().seed and @inking == old @inking and @studied == old @studied
  }

  // No wild mother sets out while they're switched off, or until the wait has run down.
  claim if old (@scene().wait > 0 or not @scene().welcomes_wild) {
    @scene().wait >= old @scene().wait - 1
      and (old @world().arrival is not none or @world().arrival is none)
  }

  // Time takes nothing from a story, and adds to it only at its end.
  claim if @world().seed == old @world().seed {
    @reel.now() == old @reel.now() + 1
      and @reel.splices == old @reel.splices
      and @reel.story.keeps(old @reel.story, old @reel.story.end)
      and (old @reel.is_at_end() or identical(@reel.story, old @reel.story))
      and identical(@undoable, old @undoable)
      and identical(@redoable, old @redoable)
  }

  if not @reel.is_at_end() {
    _ = @reel.step()
    return
  }

  // Washing off a finale lets wild mothers back in, but only from the story's end.
  if @scene().is_closed and @inking is not :finale { @record(:close(false)) }
  is_full = @reel.step()
  @end_unheld_stroke()
  if is_full and @world().is_still() and not @is_touched and not @is_kept and @studied is none {
    @wind_up()
  }
}

// A full sheet is inked, shown for a while and replaced, unless the visitor inked it.
fn Exhibit.wind_up(edit self) {
  proved require @reel.is_at_end()

  match @inking {
    :bare => {
      @inking = :finale
      @record(:close(true))
    }
    :finale => @peel_next_sheet(0)
    :print => {}
  }
}
