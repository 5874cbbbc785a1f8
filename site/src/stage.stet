// The loop that moves the world and draws it. The world is a local of that loop, because a page
// copies a var's lists before it changes them, and a sheet has a million bits. So the controls send
// requests, and read what the loop publishes.
import browser
import gpu
import graphics
import router
import shading { Vec2, saturate, vec2 }
import widgets/toasts
import ./exhibit { Exhibit, Request }
import ./picture/lens { Bars, Lens }
import ./picture/picture { Picture }
import ./rules/findings { Finding, examine }
import ./rules/larva { Stage }
import ./sharing
import ./story/story { Deed }
import ./words

const tick_seconds = 1.0 / 60.0

// A hidden tab gets no frames, and the world doesn't rush to make up for them.
const longest_frame_seconds = 0.25

// A long jump is spread over several frames, so that the slider keeps up with a finger.
const winding_per_frame = 40ms

const rolling_seconds = 2.5

pub table Pace | speed: F64 {
  paused       | 0.0
  steady       | 1.0
  hurried      | 4.0
}

pub var has_gpu: Bool? = none
pub var lens = Lens(vec2(1, 1))
pub var pace = Pace.steady
pub var census = Map.of(Stage.all, stage => (stage, 0))
pub var finding: Finding? = none
pub var is_touched = false
pub var is_inked = false
pub var welcomes_wild = true
pub var now: Size = 0
pub var end: Size = 0
pub var marks: List<Deed> = []
pub var can_undo = false
pub var can_redo = false

var requests: List<Request> = []
live is_winding = @requests.last() is some(:wind_to(_))
pub live has_caught_up = @requests.is_empty()
pub var picture: Picture? = none

// How far the roller has got across the sheet, from 0 to 1.
pub var rolled: F32 = 0

pub fn set_pace(chosen: Pace) { @pace = chosen }

pub fn move_lens(from: Vec2, to: Vec2, growth: F32) {
  @lens.follow(from, to, growth)
  report_magnifying()
}

// Winding keeps a sheet anyway.
fn report_magnifying() {
  if @lens.is_magnified() and not @is_winding { ask(:magnify) }
}

pub fn zoom(growth: F64) { move_lens(@lens.middle(), @lens.middle(), F32(growth)) }

// Nothing is begun on a sheet that can't be seen, but what's under way can end, and it can be kept.
pub fn ask(request: Request) {
  if @has_gpu == true or request is :extend_tunnel(_) | :finish_tunnel | :stop_studying | :share {
    @requests.push(request)
  }
}

// The slider moves at once, and the sheet skips any moment that it hasn't caught up with.
pub fn wind_to(tick: Int) {
  if @has_gpu != true { return }
  if @is_winding { _ = @requests.pop() }
  @now = min(tick, @end)
  pause_and_ask(:wind_to(@now))
}

pub fn undo() {
  if @can_undo { pause_and_ask(:undo) }
}

pub fn redo() {
  if @can_redo { pause_and_ask(:redo) }
}

fn pause_and_ask(request: Request) {
  @pace = :paused
  ask(request)
}

// A browser may take its GPU away, as after a long sleep, and then have none for a while.
task find_gpu {
  loop {
    @has_gpu = await gpu.start()
    if @has_gpu == true {
      await gpu.lost()
      (@has_gpu, @picture) = (none, none)
    }

    await sleep(2s)
  }
}

// A sheet is saved nowhere, so leaving the page loses it.
task guard_visitors_sheet {
  run while @is_touched

  await router.ask_before_leaving("Leave this sheet? What you drew on it will be gone.")
}

fn open_exhibit() -> Exhibit {
  if sharing.linked_place() is some(place) {
    (@pace, @now, @end) = (:paused, place.tick, place.story.end)
    @requests.push(:wind_to(place.tick))
    return Exhibit.telling(place.story)
  }

  // An address such as "?sheet=7" always gives the same sheet.
  Exhibit.opening(router.query("sheet")?.to_int() else Random.below(1_000_000))
}

// Without a GPU, time stands still and nothing is drawn, but requests are still carried out.
pub fn play(canvas: HTMLCanvasElement) {
  var exhibit = open_exhibit()
  await until @has_gpu is not none
  var last_frame = await Window.next_frame(), unspent = tick_seconds / 2.0
  loop {
    frame = await Window.next_frame()
    seconds = min((frame - last_frame) / 1000.0, longest_frame_seconds)
    last_frame = frame

    fit_to(canvas)
    report_magnifying()  // This comes after any request for a fresh sheet, so it keeps that too.
    carry_out_requests(edit exhibit)
    if not @requests.is_empty() { continue }

    if @has_gpu != true {
      publish(exhibit)
      continue
    }

    unspent += seconds * @pace.speed
    while unspent >= tick_seconds {
      exhibit.step()
      unspent -= tick_seconds
    }

    publish(exhibit)
    roll(seconds)
    draw(canvas, exhibit)
  }
}

// If a jump takes too long, it and the requests after it are left for the next frame.
fn carry_out_requests(edit exhibit: Exhibit) {
  began = Clock.monotonic()
  while not @requests.is_empty() {
    if next_hop(exhibit) is some(tick) {
      if Clock.monotonic() - began > winding_per_frame { return }
      carry_out(edit exhibit, :wind_to(tick))
    } else {
      carry_out(edit exhibit, @requests.remove(0))
    }
  }
}

// Where to stop on the way, if the first request is for a long jump.
fn next_hop(exhibit: Exhibit) -> Size? {
  :wind_to(tick) = @requests[0] else return none
  hop = exhibit.reel.hop_toward(tick)
  if hop < min(tick, exhibit.reel.story.end) { hop } else { none }
}

fn carry_out(edit exhibit: Exhibit, request: Request) {
  exhibit.carry_out(request) catch refusal { toasts.show(words.refusal(refusal)) }
  if request is :share { sharing.copy_link(exhibit.reel.place()) }
}

fn publish(exhibit: Exhibit) {
  @census = Map.of(Stage.all, stage => (stage, exhibit.world().count_at(stage)))
  @finding = if exhibit.studied is some(id) { examine(exhibit.world(), id) } else { none }
  @is_touched = exhibit.is_touched
  @is_inked = exhibit.is_inked()
  @welcomes_wild = exhibit.scene().welcomes_wild
  (@now, @end, @marks) = (exhibit.reel.now(), exhibit.reel.story.end, exhibit.reel.story.marks())
  (@can_undo, @can_redo) = (exhibit.can_undo(), exhibit.can_redo())
}

fn roll(seconds: F64) {
  step = F32(seconds / rolling_seconds)
  @rolled = saturate(@rolled + if @is_inked { step } else { -step })
}

fn fit_to(canvas: HTMLCanvasElement) {
  graphics.resize_to_display(canvas)
  size = vec2(F32(max(canvas.client_width, 1)), F32(max(canvas.client_height, 1)))
  bars = Bars { top: height_of(".heading"), bottom: height_of(".dock") }
  if size != @lens.window or bars != @lens.bars { @lens = Lens(size, bars: bars) }
}

fn height_of(selector: Str) -> F32 {
  bar = document.query_selector(selector) else panic("the page has no {selector}")
  F32(bar.get_bounding_client_rect().height)
}

fn draw(canvas: HTMLCanvasElement, exhibit: Exhibit) {
  if @picture is none { @picture = Picture(exhibit.reel) }
  if edit @picture is some(picture) {
    picture.draw(canvas, exhibit.reel, exhibit.studied, @lens, @rolled)
  }
}
