// How the page fits a phone, or a screen of any size. gestures.tests has what a finger does on it.
import json
import test_tabs { BrowserTab, css, wait }
import ./helpers { open_paused, set_side }
import ./trials { keep_plug, run_trial, standing_out, verdicts }

with test_tabs

// ## Nothing overflows

test "on a phone, the title is first, the sides are level, and six long names fit" {
  set_time_limit(20m)
  tab = open_paused(:bare)
  names = List.filled_by(6, k => "{"W".repeat(19)}{k}")
  lines = List.filled_by(
    6,
    k => json.fill(`{"name":?,"foods":[{"kind":"jam","left":?,"bottom":23}]}`, names[k], 20 + k),
  )

  tab.store(:local, "packings", lines.join("\n"))
  tab.resize(320, 700)
  tab.type("Packing for B", names[5])
  for button in ["1×", "Watch B"] { tab.click(button) }
  wait(300ms)
  expect tab.texts(css(".openings td"))[0] == names[5]

  // Watch has brought the picture back into sight.
  (title, picture) = (tab.bounding_box(css("h1")), tab.bounding_box(css("canvas")))
  expect title.y + title.height < picture.y and -1 < picture.y < 700 - picture.height + 1
  [a, b] = tab.bounding_boxes(css(".party")) else panic("there are two sides")
  expect a.y == b.y and a.x + a.width < b.x and b.x + b.width <= 320
  expect not tab.overflows_horizontally(css("html"))
}

test "on any screen, the two sliders are side by side with their labels" {
  set_time_limit(20m)
  tab = open_paused(:bare)
  for width in [320, 360, 390, 430, 600, 1000, 1400] {
    tab.resize(width, 700)
    wait(200ms)
    [dial, room] =
      tab.bounding_boxes(css("[role=group]:has([type=range])")) else panic("there are two sliders")
    expect dial.y == room.y and 0 <= dial.x and dial.x + dial.width < room.x
    expect room.x + room.width <= F64(width) and not tab.overflows_horizontally(css("html"))
    expect tab.is_visible("Thermostat, 4°C") and tab.is_visible("Room, 21°C")
  }
}

test "on a phone, a verdict that warns of both sides and both motors fits the screen" {
  set_time_limit(30m)
  tab = open_paused(:bare)
  tab.resize(320, 700)
  keep_plug(tab)
  set_side(tab, "A", "One more", 1, 600)
  set_side(tab, "B", "One more", 10, 60, 300)
  run_trial(tab)
  expect standing_out(tab) == ["25.6 Wh", "20.4 Wh"]
  expect verdicts(tab) == [
    "B's door cost 5.2 Wh less, and only the routine differs.",
    "Neither side was cold again by the end.",
    "Both motors hardly rest even with the door shut, so their doors' costs say little.",
  ]

  expect tab.texts(css(".verdict.warning")) == verdicts(tab)[1..]
  expect tab.bounding_boxes(css(".verdict, .figures table"))
    .all(it => it.x >= 0 and it.x + it.width <= 320)
  expect not tab.overflows_horizontally(css("html"))
}

// ## Watching a side

// Drags a finger down the screen by this much, from a point on it.
fn swipe(tab: BrowserTab, x: F64, y: F64, down: F64) {
  page = tab.bounding_box(css("main"))
  tab.finger_down(css("main"), x - page.x, y - page.y)
  tab.finger_move(css("main"), x - page.x, y + down - page.y)
  tab.finger_up()
  wait(200ms)
}

fn is_in_sight(tab: BrowserTab, target: Str, height: Int) -> Bool {
  box = tab.bounding_box(target)
  box.y > -1 and box.y + box.height < F64(height) + 1
}

fn watching_on(width: Int, height: Int) -> BrowserTab {
  tab = open_paused(:bare)
  tab.resize(width, height)
  tab.click("Watch A")
  wait(300ms)
  tab
}

test "on a phone held sideways, Watch shows the whole picture, and a swipe beside it scrolls on" {
  set_time_limit(20m)
  (width, height) = each((844, 390), (667, 375), (800, 360))
  tab = watching_on(width, height)
  expect is_in_sight(tab, css("canvas"), height)

  for target in ["Shut the door", css(".figures tr:last-child td:first-child")] {
    expect not is_in_sight(tab, target, height)
    for _ in 0..20 {
      if not is_in_sight(tab, target, height) { swipe(tab, 20, 250, -150) }
    }

    expect is_in_sight(tab, target, height)
  }
}

test "on any screen, Watch shows the whole picture, and leaves a finger's width to scroll by" {
  set_time_limit(20m)
  tab = watching_on(390, 844)
  for width in [320, 390, 480, 568, 640, 740, 900, 901, 1024, 1400] {
    for height in [280, 320, 390, 480, 560, 610, 680, 844] {
      tab.resize(width, height)
      tab.click("Watch A")
      wait(100ms)
      picture = tab.bounding_box(css("canvas"))
      expect is_in_sight(tab, css("canvas"), height)
      expect picture.x >= 0 and picture.x + picture.width <= F64(width)

      beside = max(picture.x, F64(width) - picture.x - picture.width)
      expect beside >= 40 or F64(height) - picture.height >= 40

      // A phone that's held upright gives it the whole width.
      if width <= min(height, 900) { expect picture.width == F64(width) }
    }
  }
}
