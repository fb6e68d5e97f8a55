// The figures and the words around the picture.
import test_tabs { BrowserTab, css, wait }
import ../sim/kitchen
import ./helpers { chart_points, open_kitchen, open_paused, pass_minutes }

with test_tabs

// ## The shelves and the heat balance

// The numbers that the matching elements show, without their unit.
fn figures(tab: BrowserTab, selector: Str, unit: Str) -> List<F64> {
  tab.texts(css(selector)).map(text => text.replace(unit, "").to_float() else panic("not a number"))
}

test "the instruments show each shelf's air, and a heat balance that adds up" {
  set_time_limit(20m)
  tab = open_kitchen()

  // A few seconds have passed, and the top shelf has the ceiling to warm it.
  expect tab.texts(css(".shelf")) == ["4.1°", "4.0°", "4.0°", "4.0°"]
  expect tab.texts(css(".balance dd")) == ["0.0 Wh", "0.0 Wh", "0.0 Wh"]

  // On the lowest setting the motor starts at once, and 88 watts for six minutes is 8.8 Wh.
  tab.type("Thermostat", "1")
  tab.click("Open the door")
  pass_minutes(tab, 6)
  [taken, work, given] = figures(tab, ".balance dd", " Wh") else panic("there are three figures")
  expect work == 8.8 and taken > work and (taken + work - given).abs() < 0.001

  shelves = figures(tab, ".shelf", "°")
  expect shelves[0] > shelves[1] > shelves[2] > shelves[3]
  expect chart_points(tab, :top).size == 18
}

test "the heat taken from inside never counts down, even when the coil can get no colder" {
  set_time_limit(20m)
  tab = open_kitchen()
  tab.set_gpu_drawing(false)
  tab.type("Thermostat", "1")
  tab.click("Open the door")
  wait(35s)
  var taken = List<F64>()
  for _ in 0..20 {
    wait(100ms)
    taken.push(figures(tab, ".balance dd", " Wh")[0])
  }

  expect taken[0] > 20 and taken == taken.sorted()
}

// ## Latest openings

test "the first opening is written down, and stays there after the fridge is repacked" {
  set_time_limit(20m)
  tab = open_kitchen()
  expect tab.is_visible("Nobody has opened the door yet.")
  pass_minutes(tab, 27)
  expect tab.texts(css(".openings td"))[3] == "13 min…"
  expect tab.has_text(css("aside"), "2° above the thermostat for 5 minutes on end")
  pass_minutes(tab, 4)
  tab.click("Bare")
  tab.click("Open the door")
  pass_minutes(tab, 3)
  cells = tab.texts(css(".openings td"))
  expect cells[..4] == ["Bare", "3 min", "Top", "…"]
  expect cells[5..9] == ["Weekly shop", "10 min", "Top", "13 min 9 s"]
}

test "a timed opening that's asked for again goes on for ten minutes more, in the same row" {
  set_time_limit(20m)
  tab = open_paused(:weekly)
  for button in ["Open for 10 min", "1×"] { tab.click(button) }
  wait(4s)
  for button in ["Open for 10 min", "5×"] { tab.click(button) }

  // At this frame rate, that's an hour.
  wait(30s)
  expect tab.texts(css(".openings td"))
    == ["Weekly shop", "14 min", "Top", "14 min 14 s", "38.0 Wh"]
}

// ## The chart

test "an opening of 15 seconds gets a mark on the chart" {
  set_time_limit(20m)
  tab = open_paused(:bare)

  // At this rate, each frame is one of the kitchen's seconds.
  tab.set_frame_rate(60)
  wait(200ms)
  for (button, seconds) in [("1×", 22), ("Open the door", 15), ("Shut the door", 60)] {
    tab.click(button)
    wait(1s * seconds / 60)
  }

  expect tab.texts(css(".openings td"))[1] == "15 s"

  // The mark is on the chart's second stretch of 20 seconds.
  expect tab.attribute(css(".chart .door"), "d") == "M25.7 58H27.4"
}

test "the chart fills up for an hour, and then drops its oldest stretches" {
  set_time_limit(20m)
  tab = open_paused(:bare)
  for button in ["Open for 10 min", "5×"] { tab.click(button) }
  for (points, door_marks) in [(120, 30), (180, 0), (180, 0)] {
    // At this frame rate, that's 40 minutes.
    wait(20s)
    marks = tab.attribute(css(".chart .door"), "d") else panic("there's no path")
    expect chart_points(tab, :top).size == points
      and marks.bytes.count(it => it == 'M') == door_marks
  }
}

// ## The frost guard's words

const frost_words = "Frost guard: the coil is covered so that food won't freeze"

test "for six hours with the door shut, the frost guard's words show just when the coil is covered" {
  set_time_limit(30m)
  tab = open_paused(:weekly)
  var twin = kitchen.packed(:weekly, 4), frames_covered = 0
  tab.click("5×")
  for _ in 0..6 * 3600 / 12 {
    wait(100ms)
    for _ in 0..12 { twin.step() }
    is_covered = twin.gauges().is_coil_covered
    expect tab.is_visible(frost_words) == is_covered
    if is_covered { frames_covered += 1 }
  }

  expect frames_covered > 0
}

fn boxes_of_page(tab: BrowserTab) -> List<test_tabs.BoundingBox> {
  tab.bounding_boxes(css("main, canvas, .controls, aside"))
}

test "the frost guard's words wait for the door to shut, and neither cover nor move anything" {
  set_time_limit(20m)
  tab = open_paused(:bare)

  // Just after an opening, food at one degree is too cold for the usual dial.
  tab.type("Thermostat", "1")
  tab.click("Bare")
  tab.type("Thermostat", "4")
  for button in ["Open the door", "1×"] { tab.click(button) }
  wait(200ms)
  tab.click("Pause")
  for (width, height) in [(320, 700), (1900, 1100), (1000, 600)] {
    tab.resize(width, height)
    wait(200ms)
    expect not tab.is_visible(frost_words)
    before = boxes_of_page(tab)
    tab.click("Shut the door")
    wait(200ms)
    expect tab.is_visible(frost_words) and boxes_of_page(tab) == before

    words = tab.bounding_box(css(".frost span"))
    expect not tab.bounding_boxes(css("canvas, .controls, aside")).any(box => box.overlaps(words))
    expect words.x + words.width <= F64(width)
    tab.click("Open the door")
  }
}
