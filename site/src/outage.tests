// What happens while the browser has taken its GPU away.
import test_tabs { becomes_true, css, role, wait }
import ./talk { Talk, frame, knotted_talk, talk_link }

with test_tabs

test "Copy link keeps a talk whose GPU is lost for good" {
  set_time_limit(1200s)
  mine = knotted_talk()
  mine.tab.lose_gpu(missing_for: 24h)
  wait(5s)
  expect mine.tab.is_visible("This page needs a browser with WebGPU.")
  path = mine.copy_path()
  mine.tab.close()

  theirs = Talk(path, browser: "theirs")
  wait(1s)
  expect theirs.is_paused() and theirs.clock() == "0:20 of 0:20"
  expect theirs.census() == "0, 27, 9, 0, 0" and theirs.marks().size == 2
}

type Step = click(Text) | point(x: Int, y: Int) | press | lift | wind(seconds: Int)

fn Talk.begin(self, step: Step) {
  match step {
    :click(name) => @tab.click(if name == "Wild beetles" { name } else { role(:button, name) })
    :point(x, y) => @point_at(x, y)
    :press => @tab.pointer_down()
    :lift => @tab.pointer_up()
    :wind(seconds) => @tab.type("Timeline", "{seconds}")
  }
}

// The link, and all that the page says of the sheet. The pointer may be busy, so this uses a key.
fn Talk.state(self) -> List<Text> {
  @tab.set_clipboard("")
  @tab.press_in(role(:button, "Copy link"), "enter")
  wait(frame)
  address = @tab.copied() else ""
  story = address.cut('#').1 else panic("no link was copied")
  [story, @tab.value("Timeline"), "{@tab.is_checked("Wild beetles")}"]
    + @tab.texts(css(".clock, .census, .field-note, .ink"))
}

test "a talk goes just the same if the GPU is lost straight after each step" {
  set_time_limit(1200s)
  steps: List<Step> = [
    :point(1100, 450), :press, :point(1130, 450), :point(1130, 500), :lift,
    :click("Knot"), :point(1200, 300), :press, :lift,
    :wind(10), :click("Wild beetles"), :click("Undo"), :click("Redo"), :click("Ink"),
  ]

  (lucky, unlucky) = (Talk(talk_link), Talk(talk_link, browser: "unlucky"))
  for step in steps {
    for talk in [lucky, unlucky] { talk.begin(step) }
    unlucky.tab.lose_gpu(missing_for: 1s)
    expected = lucky.state()
    expect unlucky.state() == expected
    wait(2s)
    expect unlucky.state() == expected
  }
}

test "a stroke can be finished and a note closed while the GPU is lost" {
  set_time_limit(1200s)
  var states = List<List<Text>>()
  for is_lost in [false, true] {
    talk = Talk(talk_link, browser: "{is_lost}")
    for step in [Step.point(1100, 450), :press, :point(1108, 450)] { talk.begin(step) }
    wait(frame)
    if is_lost { talk.tab.lose_gpu(missing_for: 1s) }
    for step in [Step.point(1112, 450), :lift] { talk.begin(step) }
    wait(3s)
    talk.play_for(15)

    for step in [Step.click("Look"), :point(1100, 450)] { talk.begin(step) }
    wait(frame)
    expect talk.tab.is_visible("Elm beetle nursery")
    before = talk.state()
    if is_lost { talk.tab.lose_gpu(missing_for: 1s) }
    talk.click("Elm")
    wait(3s)
    states.push(before + talk.state())
    talk.tab.close()
  }

  expect states[1] == states[0]
}

test "neither time nor any control alters a story that can't be seen" {
  set_time_limit(1200s)
  talk = knotted_talk()
  talk.go_to(10)
  shown = talk.state()
  talk.tab.lose_gpu(missing_for: 10s)
  steps: List<Step> = [
    :click("Hurry"), :point(1200, 300), :press, :lift, :click("Elm"), :point(1200, 400), :press,
    :point(1200, 450), :lift, :wind(5), :click("Wild beetles"), :click("Undo"), :click("Pause"),
  ]

  for step in steps {
    talk.begin(step)
    expect talk.state() == shown
  }

  for step in [Step.click("Fresh sheet"), :click("Peel another")] { talk.begin(step) }
  wait(12s)
  expect not talk.tab.is_visible(css(".no-gpu")) and talk.state() == shown
}

test "Save a print gives its message for as long as the GPU is lost, and then gives the file" {
  set_time_limit(1200s)
  talk = Talk(talk_link)
  (tab, message) = (copy talk.tab, "The print couldn't be saved.")
  tab.lose_gpu(missing_for: 30s)
  for _ in 0..2 {
    talk.begin(:click("Save a print"))
    expect tab.is_visible(message)
    wait(20s)
    expect not tab.is_visible(message) and tab.downloads().is_empty()
  }

  talk.begin(:click("Save a print"))
  expect becomes_true(5s, () => tab.downloads().size == 1) and not tab.is_visible(message)
}
