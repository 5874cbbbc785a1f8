// The exhibit against a plain model, which keeps no scene and has only the lists of what was done.
import shading { Vec2, vec2 }
import ../exhibit { Exhibit }
import ./reel { told_from_the_start }
import ./scene { Act }
import ./story { Deed }

// The spots are close enough to get in each other's way.
type Spot = Int where 0 <= it <= 3
type Ticks = Int where 0 <= it <= 400

type Step =
  | pass(Ticks)
  | wind(Ticks)
  | press(Spot)
  | drag(Spot)
  | lift
  | knot(Spot)
  | flip
  | undo
  | redo

type Steps = List<Step> where it.size <= 24

data Telling { deeds: List<Deed> = [], now: Size = 0, end: Size = 0 }

data Model {
  telling: Telling = Telling {},
  is_holding: Bool = false,
  hand: Spot = 0,
  undoable: List<Telling> = [],
  redoable: List<(Telling, Telling)> = [],
}

fn Telling.add(edit self, act: Act) {
  @deeds = @deeds.filter(deed => deed.tick <= @now) + [Deed { tick: @now, act }]
  @end = @now
}

fn Telling.let_go(edit self) {
  latest = @deeds.last_where(deed => deed.act is :start_tunnel(_, _) | :finish_tunnel)
  if latest?.act is some(:start_tunnel(_, _)) { @add(:finish_tunnel) }
}

fn Model.lift(edit self) {
  if @is_holding { @telling.let_go() }
  @is_holding = false
}

fn Model.change(edit self, act: Act) {
  @undoable.push(@telling)
  @redoable = []
  @telling.add(act)
  if act is :start_tunnel(_, _) { @is_holding = true }
  if not @is_holding { @telling.let_go() }
}

fn point(spot: Spot) -> Vec2 { vec2(1100 - F32(spot) * 25, 450) }

fn take_step(edit exhibit: Exhibit, edit model: Model, step: Step) {
  match step {
    :pass(ticks) => for _ in 0..ticks {
      exhibit.step()
      model.telling.now += 1
      if model.telling.now > model.telling.end {
        model.telling.end += 1
        if not model.is_holding { model.telling.let_go() }
      }
    }
    :wind(tick) => {
      exhibit.carry_out(:wind_to(tick))
      model.lift()
      model.telling.now = min(tick, model.telling.end)
    }
    :press(spot) => {
      exhibit.carry_out(:start_tunnel(:spruce, point(spot))) catch _ { return }
      model.change(:start_tunnel(:spruce, point(spot)))
      model.hand = spot
    }
    :drag(spot) => {
      exhibit.carry_out(:extend_tunnel(point(spot)))

      // A hand that rests adds nothing. One that moves along this line is kept, half a bit further.
      if not model.is_holding or spot == model.hand { return }
      further = vec2(if spot > model.hand { -0.5 } else { 0.5 }, 0)
      model.telling.add(:extend_tunnel(point(spot) + further))
      model.hand = spot
    }
    :lift => {
      exhibit.carry_out(:finish_tunnel)
      model.lift()
    }
    :knot(spot) => {
      exhibit.carry_out(:add_knot(point(spot))) catch _ { return }
      model.change(:add_knot(point(spot)))
    }
    :flip => {
      are_welcome = not exhibit.scene().welcomes_wild
      exhibit.carry_out(:welcome_wild(are_welcome))
      model.change(:welcome_wild(are_welcome))
    }
    :undo => {
      exhibit.carry_out(:undo)
      model.lift()
      before = model.undoable.pop() else return
      model.redoable.push((before, model.telling))
      model.telling = before
    }
    :redo => {
      exhibit.carry_out(:redo)
      (before, left) = model.redoable.pop() else return
      model.undoable.push(before)
      model.telling = left
    }
  }
}

test "the exhibit tells the same story as the model, and shows the moment that it leads to" (
  steps: Steps,
) {
  set_time_limit(600s)
  var exhibit = Exhibit(1), model = Model {}
  for step in steps {
    take_step(edit exhibit, edit model, step)
    story = exhibit.reel.story
    expect Telling { deeds: story.deeds, now: exhibit.reel.now(), end: story.end } == model.telling
    expect exhibit.can_undo() == not model.undoable.is_empty()
    expect exhibit.can_redo() == not model.redoable.is_empty()
  }

  expect exhibit.scene() == told_from_the_start(exhibit.reel.story, exhibit.reel.now())
}
