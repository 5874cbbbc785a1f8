// How long a link is.
import random
import shading { Vec2, direction, vec2 }
import ../exhibit { Exhibit, bare_sheet, move_hand }
import ./link
import ./scene { Act, Outset, visitors_turn }
import ./story { Deed, Place, Story }
import ./stroke { Hand, reports, simplified }

const limit = 1800

fn link_size(exhibit: Exhibit) -> Size { link.write(exhibit.reel.place()).size }

test "a talk of four knots and five tunnels has a short link, however it's drawn" {
  set_time_limit(120s)
  (seconds, reports_a_tick) = each((3, 1), (10, 1), (3, 4), (10, 4))
  columns: List<F32> = [320, 510, 700, 890, 1080]
  var exhibit = bare_sheet()
  for k in 0..4 { exhibit.carry_out(:add_knot(vec2(200 + F32(k) * 300, 120))) }
  for x in columns {
    exhibit.carry_out(:start_tunnel(:elm, vec2(x, 300)))
    move_hand(edit exhibit, seconds, along => vec2(x, 300 + 200 * along), reports_a_tick)
    exhibit.carry_out(:finish_tunnel)
  }

  while exhibit.reel.now() < 180 * 60 { exhibit.step() }
  expect exhibit.reel.story.marks().size == 9 and link_size(exhibit) <= limit
  expect exhibit.world().mothers.map(mother => mother.at) == columns.map(x => vec2(x, 496))

  place = link.read(link.write(exhibit.reel.place())) else panic("the link is damaged")
  var theirs = Exhibit.telling(place.story)
  theirs.carry_out(:wind_to(place.tick))
  expect theirs.scene() == exhibit.scene()
}

fn size_with_rest(seconds: Int) -> Size {
  var exhibit = bare_sheet(), dice = random.new(1)
  exhibit.carry_out(:start_tunnel(:elm, vec2(1100, 450)))
  move_hand(edit exhibit, 5, along => vec2(1100 - 50 * along, 450))
  move_hand(edit exhibit, seconds, _ => vec2(1049.5 + F32(dice.float()), 449.5 + F32(dice.float())))
  move_hand(edit exhibit, 5, along => vec2(1050 - 50 * along, 450))
  exhibit.carry_out(:finish_tunnel)
  link_size(exhibit)
}

test "resting for half a minute with a trembling hand adds next to nothing to a link" {
  expect size_with_rest(30) <= size_with_rest(0) + 40
}

const day = 24 * 3600 * 60
const far_corner = vec2(1200.3, 700.7)

// These strokes, with all else as long as it can be. The sheet has the longest number, has inked
// itself and been washed, and is left for a year before each stroke and after the last. The hand's
// time is shared out at random, which is the hardest to pack.
fn slow_story(strokes: [List<Vec2>], drawing_ticks: Size, seed: Int) -> Place {
  var story = Story(Outset { seed: Int.min_value(), wait: visitors_turn }), dice = random.new(seed)
  kept = strokes.map(points => simplified(points))
  longest_gap = 2 * drawing_ticks / kept.sum(points => points.size)
  for is_closed in [true, false] { add(edit story, 365 * day, :close(is_closed)) }
  for points in kept {
    add(edit story, 365 * day, :start_tunnel(:elm, points[0]))
    for point in points[1..] {
      add(edit story, dice.below(longest_gap + 1), :extend_tunnel(point))
    }

    add(edit story, dice.below(longest_gap + 1), :finish_tunnel)
  }

  story.reach(story.end + 365 * day)
  Place { story, tick: story.end }
}

fn add(edit story: Story, gap: Size, act: Act) {
  story.end_with(Deed { tick: story.end + gap, act })
}

type Strokes = Int where 1 <= it <= 10

test "ten changes with 1,000 bits of strokes have a short link, though they take twelve hours to draw" (
  hand: Hand,
  count: Strokes,
  is_slowest: Bool,
  ticks: u16,
) {
  set_time_limit(120s)
  strokes = List.filled_by(count, k => {
    reports(Hand { ..hand, seed: hand.seed +% u32(k) }, far_corner, 1000 / F32(count), 100)
  })

  place = slow_story(strokes, if is_slowest { day / 2 } else { ticks }, Int(hand.seed))
  expect link.write(place).size <= limit and link.read(link.write(place)) == place
}

// The most points are kept of a straight stroke, and the longest moves of one that zigzags.
test "so do ten strokes that go straight, in jerks, or back and forth" {
  (stride, turn) =
    (F32(each(0.1, 2.7, 3.0, 4.0, 5.5, 8.0, 12.5)), F32(each(0.0, 0.5, 1.0, 2.0, 3.14)))
  (heading, count) = (F32(each(0.0, 0.4, 0.785)), (100 / stride).to_int_clamped(1, 1000))
  var points: List<Vec2> = [far_corner]
  for k in 0..count {
    points.push(points[k] + direction(heading + turn * F32(k % 2)) * stride)
  }

  expect link.write(slow_story(List.filled(10, points), day / 2, 1)).size <= limit
}

test "a far bigger story has a longer link, which still opens" {
  hand = Hand { seed: 1, speed: 4, curl: 1, tremble: 1, pixel: 2 }
  place = slow_story(List.filled(100, reports(hand, far_corner, 1000, 100)), day, 1)
  expect link.write(place).size > limit and link.read(link.write(place)) == place
}
