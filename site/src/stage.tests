// What minutes of time do to the sheet on show. These tests read the page, and draw nothing.
import test_tabs { BrowserTab, becomes_true, css, open_blank_tab, wait }

with test_tabs

// At this frame rate and pace, each frame is a second of the sheet's.
fn open_in_a_hurry() -> BrowserTab {
  tab = open_blank_tab()
  tab.add_gpu()
  tab.set_gpu_drawing(false)
  tab.resize(1376, 952, pixel_ratio: 0.25)
  tab.set_frame_rate(4)
  tab.visit("/?sheet=1")
  wait(250ms)
  tab.click("Hurry")
  tab
}

fn pass(seconds: Int) { wait(250ms * seconds) }

fn is_shown_inked(tab: BrowserTab) -> Bool { tab.is_visible("Wash") }

// How many beetles have ever lived on the sheet. Only a new sheet has fewer than before.
fn population(tab: BrowserTab) -> Int {
  tab.texts(css(".census dd")).sum(count => count.to_int() else panic("{count} isn't a number"))
}

// It looks every ten seconds, since a sheet that inks itself is shown for 13.
fn expect_to_stay(tab: BrowserTab, seconds: Int, is_inked: Bool) {
  for _ in 0..seconds by 10 {
    before = population(tab)
    pass(10)
    expect population(tab) >= before and is_shown_inked(tab) == is_inked
  }
}

fn leave_until_just_inked(tab: BrowserTab) {
  pass(195)
  expect not is_shown_inked(tab)
  pass(6)
  expect is_shown_inked(tab)
}

// Nothing has been added, so nothing is asked.
fn peel_unasked(tab: BrowserTab) {
  tab.click("Fresh sheet")
  pass(1)
  expect population(tab) == 0 and not is_shown_inked(tab)
}

test "a washed sheet stays bare, and the next one is inked and replaced" {
  set_time_limit(1200s)
  tab = open_in_a_hurry()
  leave_until_just_inked(tab)
  tab.click("Wash")
  expect_to_stay(tab, 300, false)

  peel_unasked(tab)
  expect becomes_true(150s, () => is_shown_inked(tab))
  full = population(tab)
  pass(14)
  expect population(tab) < full and not is_shown_inked(tab)
}

test "a sheet that was magnified for a moment fills up, and is never inked or replaced" {
  set_time_limit(1200s)
  tab = open_in_a_hurry()
  tab.click("Zoom in")
  tab.click("Zoom out")
  expect_to_stay(tab, 600, false)
  expect population(tab) > 500

  tab.reload()
  expect tab.browser_messages().is_empty()
}

test "an inked sheet stays inked once it's magnified, and one that's peeled then stays bare" {
  set_time_limit(1200s)
  tab = open_in_a_hurry()
  leave_until_just_inked(tab)
  tab.click("Zoom in")
  expect_to_stay(tab, 300, true)

  peel_unasked(tab)
  tab.click("Zoom out")
  expect_to_stay(tab, 400, false)
  expect population(tab) > 500
}

test "a finger that slips gives no eggs while it's down, and a whole nursery once it's lifted" {
  set_time_limit(1200s)
  tab = open_in_a_hurry()
  tab.click("Wild beetles")
  pass(5)
  before = population(tab)

  // In this window, these are the bits (1100, 450) and (1110, 450).
  tab.point_at(css("canvas"), 1108.0, 506.0)
  tab.pointer_down()
  tab.point_at(css("canvas"), 1118.0, 506.0)
  pass(5)
  expect population(tab) == before
  tab.pointer_up()
  pass(20)
  expect population(tab) >= before + 30
}
