// What happens while the browser has taken its GPU away.
import test_tabs { wait }
import ./talk { Talk, knotted_talk }

with test_tabs

test "Copy link keeps a talk whose GPU is lost for good" {
  set_time_limit(1200s)
  mine = knotted_talk()
  mine.tab.lose_gpu(missing_for: 24h)
  wait(5s)
  expect mine.tab.is_visible("This page needs a browser with WebGPU.")
  path = mine.copy_path()
  mine.tab.close()

  theirs = Talk(path, browser: "theirs")
  wait(1s)
  expect theirs.is_paused() and theirs.clock() == "0:20 of 0:20"
  expect theirs.census() == "0, 27, 9, 0, 0" and theirs.marks().size == 2
}
