import shading { vec2 }
import test_tabs { TestColor, css, role, wait }
import ./talk { elm_talk, first_sheet, frame }
import ./visit { Visit, elm_visit, is_bark }

with test_tabs

test "the clock, the census, the switch and the note follow the slider" {
  set_time_limit(1200s)
  talk = elm_talk()
  tab = copy talk.tab
  expect talk.clock() == "1:20 of 1:20" and talk.census() == "0, 0, 41, 0, 118"
  talk.click("Look")
  talk.tap(1100, 450)
  expect tab.texts(css(".figures")) == ["35 eggs laid, 25 reached a chamber"]

  talk.go_to(50)
  expect talk.census() == "0, 27, 39, 0, 93" and not tab.is_checked("Wild beetles")
  expect tab.texts(css(".figures")) == ["35 eggs laid, 0 reached a chamber"]
  talk.go_to(10)
  expect talk.census() == "9, 44, 2, 0, 0" and not tab.is_visible(css(".field-note"))
  talk.go_to(0)
  expect talk.clock() == "0:00 of 1:20" and talk.census() == "0, 0, 0, 0, 0"
  expect tab.is_checked("Wild beetles") and talk.marks() == ["Tunnel at 0:30"]
  expect tab.attribute("Look", "aria-pressed") == "true"

  talk.play_for(80)
  expect talk.clock() == "1:20 of 1:20" and talk.census() == "0, 0, 41, 0, 118"
  talk.play_for(5)
  expect talk.clock() == "1:25 of 1:25" and tab.value("Timeline") == "85"
}

test "a knot in the past cuts the timeline short, unless it's refused" {
  set_time_limit(1200s)
  talk = elm_talk()
  talk.click("Knot")
  talk.go_to(50)
  talk.tap(1040, 510)
  expect talk.tab.is_visible("A knot needs a clear patch of bark.")
  expect talk.clock() == "0:50 of 1:20"
  talk.go_to(35)
  talk.tap(1040, 510)
  expect talk.clock() == "0:35 of 0:35" and talk.marks() == ["Tunnel at 0:30", "Knot at 0:35"]
  talk.play_for(45)
  expect talk.census() == "0, 0, 49, 0, 110"
}

test "keys and a finger move the slider by whole seconds or to the end, and pause" {
  set_time_limit(1200s)
  talk = first_sheet(has_touch: true)
  tab = copy talk.tab
  talk.click("Play")
  wait(frame)
  tab.focus("Timeline")

  // The story ends at 24.5 seconds.
  for (key, notch, clock) in [
    ("left", "24", "0:24 of 0:24"),
    ("left", "23", "0:23 of 0:24"),
    ("end", "25", "0:24 of 0:24"),
    ("home", "0", "0:00 of 0:24"),
    ("right", "1", "0:01 of 0:24"),
  ] {
    talk.press(key)
    expect talk.is_paused() and tab.value("Timeline") == notch and talk.clock() == clock
  }

  // The slider follows at once, without waiting for a frame.
  track = tab.bounding_box("Timeline")
  tab.finger_down("Timeline", 30.0, track.height / 2.0)
  tab.finger_move("Timeline", 8.0 + (track.width - 16.0) * 10.0 / 25.0, track.height / 2.0)
  expect talk.clock() == "0:10 of 0:24"
  wait(frame)
  expect talk.census() == "9, 44, 2, 0, 0"
  tab.finger_up()

  // Home goes all the way back from part way through the first second.
  talk.go_to(0)
  talk.click("Play")
  tab.press_in("Timeline", "home")
  expect talk.is_paused()
}

test "a mark is where the thumb stops for its moment" {
  set_time_limit(1200s)
  talk = elm_talk()
  track = talk.tab.bounding_box("Timeline")
  mark = talk.tab.bounding_box(role(:img, "Tunnel at 0:30"))
  talk.tab.point_at("Timeline", mark.x + mark.width / 2.0 - track.x, track.height / 2.0)
  talk.tab.pointer_down()
  talk.tab.pointer_up()
  expect talk.clock() == "0:30 of 1:20"
}

test "a sheet that inked itself stays inked and magnified, and washing it alters nothing" {
  set_time_limit(1200s)
  talk = first_sheet()
  talk.play_for(200)
  talk.click("Zoom in")
  talk.play_for(176)
  expect talk.clock() == "6:40 of 6:40" and talk.census() == "0, 0, 463, 0, 387"
  talk.go_to(180)
  expect talk.tab.is_visible("Wash") and talk.tab.is_enabled("Zoom out")
  talk.click("Wash")
  talk.play_for(220)
  expect talk.clock() == "6:40 of 6:40" and talk.census() == "0, 0, 463, 0, 387"
}

test "Undo and Redo go between two stories, paused, by their buttons and their keys" {
  set_time_limit(1200s)
  talk = elm_talk()
  tab = copy talk.tab
  talk.click("Knot")
  talk.go_to(35)
  talk.tap(1040, 510)
  talk.play_for(45)
  expect tab.is_enabled("Undo") and tab.is_disabled("Redo")

  talk.click("Undo")
  expect talk.clock() == "0:35 of 1:20" and talk.marks() == ["Tunnel at 0:30"]
  tab.focus("Timeline")
  talk.press("end")
  expect talk.census() == "0, 0, 41, 0, 118"
  for keys in ["ctrl+y", "ctrl+shift+z"] {
    talk.press(keys)
    expect talk.clock() == "1:20 of 1:20" and talk.census() == "0, 0, 49, 0, 110"
    expect tab.is_disabled("Redo")
    talk.press("meta+z")
  }

  talk.click("Play")
  talk.click("Redo")
  expect talk.is_paused() and talk.clock() == "1:20 of 1:20"
  talk.click("Play")
  talk.press("ctrl+z")
  talk.press("ctrl+z")
  expect talk.is_paused() and talk.clock() == "0:30 of 0:30" and talk.marks().is_empty()
  talk.play_for(50)
  expect talk.census() == "0, 0, 31, 0, 93"

  talk.click("Fresh sheet")
  talk.click("Peel another")
  expect talk.clock() == "0:00 of 0:00" and tab.is_disabled("Undo") and tab.is_disabled("Redo")
  talk.click("Play")
  talk.press("ctrl+z")
  expect not talk.is_paused()
}

test "Undo lets go of a stroke that's held, and the browser still asks before leaving" {
  set_time_limit(1200s)
  talk = first_sheet()
  tab = copy talk.tab
  talk.point_at(1100, 450)
  tab.pointer_down()
  talk.point_at(1050, 450)
  wait(frame)
  expect talk.marks() == ["Tunnel at 0:24"]
  talk.press("ctrl+z")
  talk.point_at(1000, 450)
  tab.pointer_up()
  wait(frame)
  expect talk.marks().is_empty() and tab.is_disabled("Undo") and tab.is_enabled("Redo")

  tab.reload()
  expect tab.browser_messages() == ["Leave site?"]
}

test "Undo and Redo draw their own story's knots, and none of the other's" {
  set_time_limit(1200s)
  var visit = Visit()
  (undone, other) = (vec2(1000, 450), vec2(1000, 510))
  visit.click("Knot")
  visit.drag(undone, undone)
  visit.look()
  visit.press("ctrl+z")
  visit.look()
  expect is_bark(visit.color_at(undone))
  visit.click("Redo")
  visit.look()
  expect visit.color_at(undone).g < 100

  // This knot takes the other's place in a single frame, so the sheet has as many as before.
  visit.click("Undo")
  visit.drag(other, other)
  visit.look()
  expect is_bark(visit.color_at(undone)) and visit.color_at(other).g < 100
}

// Colors from all over the visitor's nursery.
fn Visit.sample(self) -> List<TestColor> {
  List.filled_by(60, k => @color_at(vec2(F32(900 + k % 12 * 17), F32(390 + k / 12 * 30))))
}

test "the picture of a moment is the same by the slider, with nothing later left on it" {
  set_time_limit(1200s)
  var visit = elm_visit()
  (spot, first_time) = (vec2(1040, 510), visit.sample())
  expect not is_bark(visit.color_at(spot))

  visit.go_to(35)
  expect is_bark(visit.color_at(spot)) and visit.sample() != first_time
  visit.go_to(0)
  expect visit.sample().all(is_bark)
  visit.go_to(50)
  expect visit.sample() == first_time

  knot = vec2(700, 200)
  visit.click("Knot")
  visit.drag(knot, knot)
  visit.look(speed: 0)
  expect visit.color_at(knot).g < 100
  visit.go_to(49)
  expect is_bark(visit.color_at(knot))
}
