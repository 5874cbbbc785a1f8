import test_tabs { css, wait }
import ./talk { Talk, elm_talk, first_sheet, frame, knotted_talk, talk_link }

with test_tabs

const damage_notice = "That link is damaged or cut short, so here is an ordinary sheet."

test "a link opens paused at its moment in another browser, unless it's cut short" {
  set_time_limit(1200s)
  mine = elm_talk()
  mine.go_to(50)
  mine.click("Ink")
  mine.click("Zoom in")
  path = mine.copy_path()
  mine.tab.close()

  theirs = Talk(path, browser: "theirs")
  tab = copy theirs.tab
  wait(1s)
  expect theirs.is_paused() and theirs.clock() == "0:50 of 1:20"
  expect theirs.census() == "0, 27, 39, 0, 93" and theirs.marks() == ["Tunnel at 0:30"]
  expect tab.is_disabled("Undo") and tab.is_disabled("Zoom out") and tab.is_visible("Ink")
  expect not tab.is_visible(damage_notice)
  tab.focus("Timeline")
  theirs.press("end")
  expect theirs.clock() == "1:20 of 1:20" and theirs.census() == "0, 0, 41, 0, 118"
  tab.close()

  cut = Talk(path.first_bytes(path.size - 5), browser: "theirs")
  expect cut.tab.is_visible(damage_notice)
  expect cut.clock() == "0:23 of 0:23" and not cut.is_paused() and cut.marks().is_empty()
}

type Device = mouse | finger | keys

// Draws 240 pixels to the right, from the middle of the window, in many small moves.
fn draw_slowly(talk: Talk, device: Device) {
  (tab, sheet) = (copy talk.tab, css("canvas"))
  match device {
    :mouse => {
      tab.point_at(sheet, 688.0, 456.0)
      tab.pointer_down()
      for k in 1..=120 { tab.point_at(sheet, F64(688 + 2 * k), F64(456 + k % 2)) }
      tab.pointer_up()
    }
    :finger => {
      tab.finger_down(sheet, 688.0, 456.0)
      for k in 1..=120 { tab.finger_move(sheet, F64(688 + 2 * k), F64(456 + k % 2)) }
      tab.finger_up()
    }
    :keys => {
      tab.focus(sheet)
      tab.key_down("shift")
      for _ in 0..30 { tab.press("right") }
      tab.key_up("shift")
    }
  }
}

test "a magnified stroke has a short link, by mouse, finger or keys, which opens the same nursery" {
  set_time_limit(1200s)
  device = each(Device.all)
  mine = Talk("/?sheet=1", has_touch: device is :finger)
  mine.go_to(0)
  mine.click("Wild beetles")
  for _ in 0..2 { mine.click("Zoom in") }
  draw_slowly(mine, device)
  mine.play_for(25)
  (census, path) = (mine.census(), mine.copy_path())

  // At four pixels a bit she bores 56 bits, which is room for 14 eggs.
  expect census == "0, 0, 0, 14, 0" and path.size < 110
  mine.tab.close()

  theirs = Talk(path, browser: "theirs")
  wait(1s)
  expect theirs.census() == census and theirs.marks() == ["Tunnel at 0:00"]
}

test "a link that was copied before strokes were simplified opens as it did" {
  set_time_limit(1200s)
  talk = Talk(talk_link)
  wait(1s)
  expect talk.is_paused() and talk.clock() == "0:20 of 1:00" and talk.census() == "0, 27, 9, 0, 0"
  talk.tab.focus("Timeline")
  talk.press("end")
  expect talk.census() == "0, 0, 9, 0, 27"
}

test "a link that's pasted over the address opens too" {
  set_time_limit(1200s)
  talk = first_sheet()
  talk.go_to(10)
  path = talk.copy_path()
  talk.tab.visit("/")
  wait(frame)
  talk.tab.visit(path)
  wait(1s)
  expect talk.clock() == "0:10 of 0:24" and talk.census() == "9, 44, 2, 0, 0"
}

fn expect_talk_afresh(talk: Talk) {
  wait(1s)
  expect talk.clock() == "0:20 of 1:00" and talk.is_paused()
  expect talk.census() == "0, 27, 9, 0, 0" and talk.marks() == ["Tunnel at 0:00"]
  for button in ["Undo", "Redo", "Zoom out"] { expect talk.tab.is_disabled(button) }
  expect talk.tab.is_visible("Ink")
}

test "a link opens again in its own tab, after asking about a knot" {
  set_time_limit(1200s)
  talk = knotted_talk()
  talk.tab.visit(talk_link)
  expect_talk_afresh(talk)
  expect talk.tab.browser_messages() == ["Leave site?"]
}

test "a link opens again unasked, by a reload, or after Fresh sheet or End" {
  set_time_limit(1200s)
  talk = Talk(talk_link)
  talk.tab.reload()
  expect_talk_afresh(talk)

  talk.click("Fresh sheet")
  talk.tab.visit(talk_link)
  expect_talk_afresh(talk)

  for is_reloaded in [false, true] {
    talk.tab.focus("Timeline")
    talk.press("end")
    expect talk.clock() == "1:00 of 1:00"
    if is_reloaded { talk.tab.reload() } else { talk.tab.visit(talk_link) }
    expect_talk_afresh(talk)
  }

  expect talk.tab.browser_messages().is_empty()
}

test "whichever control was used last, and wherever a link is gone to from, it opens afresh" {
  set_time_limit(1200s)
  talk = Talk(talk_link)
  for control in ["Play", "Hurry", "Timeline", "Wild beetles", "Ink", "Zoom in", "Copy link"] {
    talk.click(control)
    talk.tab.visit(talk_link)
    expect_talk_afresh(talk)
  }

  expect talk.tab.browser_messages().is_empty()
  for asked, address in [talk_link, "/", "/?sheet=1", "/#", "/#story=damaged"] {
    talk.tab.visit(address)
    wait(1s)
    talk.click("Fresh sheet")
    talk.tap(1200, 400)
    talk.click("Undo")
    talk.tab.visit(talk_link)
    expect_talk_afresh(talk)
    expect talk.tab.browser_messages().size == asked + 1
  }
}

test "time never inks a sheet whose link was copied, or that was opened by it" {
  set_time_limit(1200s)
  talk = first_sheet()
  path = talk.copy_path()
  if each(false, true) {
    talk.tab.visit(path)
    wait(frame)
  }

  talk.play_for(205)
  expect talk.clock() == "3:49 of 3:49" and talk.tab.is_visible("Ink")
}

data Refusing {}

Refusing is Copier {
  fn write(self, _: Str) -> Copier.write { :refused }
}

test "a link that the browser won't copy is shown" with Copier = Refusing {} {
  set_time_limit(1200s)
  talk = first_sheet()
  talk.click("Copy link")
  expect not talk.tab.is_visible("The link is copied.")
  fragment = talk.tab.value(css("dialog input")).cut('#').1 else panic("the link has no story")
  expect link.read(fragment)?.tick == 24 * 60
  talk.click("Close")
  expect not talk.tab.is_visible(css("dialog"))
}
