// Helpers for the tests that go through a sheet's story, which read the page and draw nothing.
import test_tabs { BrowserTab, css, open_blank_tab, wait }

// A frame is a quarter of a second, or a whole one in a hurry.
pub const frame = 250ms

// It opens at "0:20 of 1:00", with one tunnel.
pub const talk_link =
  "/#story=AQECALAJkBwAVwAAVDMTFkSaWchDAAFFZiYgRJqZw0MBRZpZKkQz88lDAUUz8zNEzQzXQwBGdyOcJQ"

pub data Talk { tab: BrowserTab }

pub fn Talk.new(address: Str, browser: Str = "tab", has_touch: Bool = false) -> Talk {
  tab = open_blank_tab(browser: browser)
  if has_touch { tab.add_touch_screen() }
  tab.add_gpu()
  tab.set_gpu_drawing(false)
  tab.resize(1376, 952, pixel_ratio: 0.25)
  tab.set_frame_rate(4)
  tab.visit(address)
  wait(frame)
  Talk { tab }
}

// The first sheet, paused at 0:24.
pub fn first_sheet(has_touch: Bool = false) -> Talk {
  talk = Talk("/?sheet=1", has_touch: has_touch)
  wait(frame * 3)
  talk.click("Pause")
  talk
}

// Wild beetles are switched off, Elm is tapped at 0:30, and it's paused at 1:20.
pub fn elm_talk() -> Talk {
  talk = first_sheet()
  talk.click("Wild beetles")
  talk.play_for(6)
  talk.tap(1100, 450)
  talk.play_for(50)
  talk
}

// The talk link's sheet, with a knot that cuts its story short.
pub fn knotted_talk() -> Talk {
  talk = Talk(talk_link)
  talk.click("Knot")
  talk.tap(1100, 450)
  expect talk.clock() == "0:20 of 0:20" and talk.marks().size == 2
  talk
}

pub fn Talk.click(self, target: Str) {
  @tab.click(target)
  wait(frame)
}

pub fn Talk.press(self, key: Str) {
  @tab.press(key)
  wait(frame)
}

pub fn Talk.play_for(self, seconds: Int) {
  @tab.click("Hurry")
  wait(frame * seconds)
  @click("Pause")
}

pub fn Talk.go_to(self, seconds: Int) {
  @tab.type("Timeline", "{seconds}")
  wait(frame)
}

// The point is in bits.
pub fn Talk.point_at(self, x: Int, y: Int) { @tab.point_at(css("canvas"), F64(x + 8), F64(y + 56)) }

pub fn Talk.tap(self, x: Int, y: Int) {
  @point_at(x, y)
  @tab.pointer_down()
  @tab.pointer_up()
  wait(frame)
}

// The address that's copied, from its first slash.
pub fn Talk.copy_path(self) -> Text {
  @click("Copy link")
  expect @tab.is_visible("The link is copied.")
  address = @tab.copied() else panic("nothing was copied")
  expect address.starts_with("http")
  "/" + (address.cut_last('/').1 else panic("{address} has no path"))
}

pub fn Talk.clock(self) -> Text { @tab.texts(css(".clock"))[0] }
pub fn Talk.census(self) -> Text { @tab.texts(css(".census dd")).join(", ") }
pub fn Talk.is_paused(self) -> Bool { @tab.attribute("Pause", "aria-pressed") == "true" }

pub fn Talk.marks(self) -> List<Text> {
  count = @tab.count(css(".marks span"))
  List.filled_by(count, k => @tab.name_of(css(".marks span:nth-child({k + 1})")))
}
