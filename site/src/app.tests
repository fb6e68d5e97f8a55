import json
import test_tabs { BrowserTab, TestColor, css, open_blank_tab, open_tab, role, wait }
import ./rules/packings { Contents, Packed, Packing }
import ./rules/foods { Kind }
import ./rules/plan { Level, Rect, Spot }
import ./saving
import ./sim/kitchen

with test_tabs

// Drawing in software is slow, so a tab has few frames. Each is six steps at 1×, and twelve at 5×.
fn load_page(tab: BrowserTab) {
  tab.set_frame_rate(10)
  tab.visit("/")
  wait(300ms)
}

// For a test that looks at the picture. The clock is running, and the door will open by itself.
fn open_kitchen() -> BrowserTab {
  tab = open_blank_tab()
  tab.add_gpu()
  tab.resize(1000, 600)
  load_page(tab)
  tab
}

// `no_layout` is the simulated browser, which is the quickest. The others are Chromium with a touch
// screen. `no_gpu` has a notice across the middle of the picture, and a `screen` of any size has a
// GPU that draws nothing, so that no notice is in a finger's way.
type Device = no_layout | no_gpu | screen(width: Int, height: Int)

// For a test that doesn't look at the picture. It's paused at a fresh start with this packing.
fn open_paused(packing: Packing, on: Device = :no_gpu) -> BrowserTab {
  tab = open_blank_tab()
  if on is not :no_layout { tab.add_touch_screen() }
  match on {
    :no_layout => {}
    :no_gpu => tab.resize(1000, 600)
    :screen(width, height) => {
      tab.add_gpu()
      tab.set_gpu_drawing(false)
      tab.resize(width, height)
    }
  }

  load_page(tab)
  tab.click("Pause")
  start_with(tab, packing.label())
  tab
}

// Lets the picture be drawn, which `pass_minutes` skips to save time.
fn look(tab: BrowserTab) {
  tab.set_gpu_drawing(true)
  wait(300ms)
}

// A second on the viewer's clock is a minute on the kitchen's.
fn pass_minutes(tab: BrowserTab, minutes: Int) {
  tab.set_gpu_drawing(false)
  wait(1s * minutes - 300ms)
  look(tab)
}

// The canvas's pixel for a place in the kitchen, which is given in cells.
fn pixel_for(tab: BrowserTab, x: F64, y: F64) -> (F64, F64) {
  bounds = tab.bounding_box(css("canvas"))
  ((x + 2) / 124 * bounds.width, (y + 2) / 84 * bounds.height)
}

// The canvas's pixel for the middle of a cell.
fn pixel_of(tab: BrowserTab, spot: Spot) -> (F64, F64) {
  pixel_for(tab, F64(spot.x) + 0.5, F64(spot.y) + 0.5)
}

fn color(tab: BrowserTab, x: F64, y: F64) -> TestColor {
  (across, down) = pixel_for(tab, x, y)
  tab.color_at(css("canvas"), across, down)
}

fn is_foam(seen: TestColor) -> Bool { (seen.r, seen.g, seen.b) == (0xf2, 0xdf, 0xae) }

test "the fridge and the table are drawn, and the door swings" {
  set_time_limit(20m)
  tab = open_kitchen()
  expect is_foam(color(tab, 9.7, 30)) and is_foam(color(tab, 48.2, 20))
  wood = color(tab, 100, 57)
  expect wood.r > wood.g > wood.b and wood.r > 160

  tab.click("Open the door")
  pass_minutes(tab, 1)
  expect is_foam(color(tab, 70.2, 20)) and not is_foam(color(tab, 48.2, 20))
}

test "the cooling coil is covered while the door is open, and uncovered when it shuts" {
  set_time_limit(20m)
  tab = open_kitchen()
  tab.click("Open the door")
  look(tab)
  expect is_foam(color(tab, 15.3, 47))
  tab.click("Shut the door")
  look(tab)
  expect not is_foam(color(tab, 15.3, 47))
}

const frost_words = "Frost guard: the coil is covered so that food won't freeze"

test "for six hours with the door shut, the frost guard's words show just when the coil is covered" {
  set_time_limit(30m)
  tab = open_paused(:weekly)
  var twin = kitchen.packed(:weekly, 4), frames_covered = 0
  tab.click("5×")
  for _ in 0..6 * 3600 / 12 {
    wait(100ms)
    for _ in 0..12 { twin.step() }
    is_covered = twin.gauges().is_coil_covered
    expect tab.is_visible(frost_words) == is_covered
    if is_covered { frames_covered += 1 }
  }

  expect frames_covered > 0
}

fn boxes_of_page(tab: BrowserTab) -> List<test_tabs.BoundingBox> {
  tab.bounding_boxes(css("main, canvas, .controls, aside"))
}

test "the frost guard's words wait for the door to shut, and neither cover nor move anything" {
  set_time_limit(20m)
  tab = open_paused(:bare)

  // Just after an opening, food at one degree is too cold for the usual dial.
  tab.type("Thermostat", "1")
  tab.click("Bare")
  tab.type("Thermostat", "4")
  for button in ["Open the door", "1×"] { tab.click(button) }
  wait(200ms)
  tab.click("Pause")
  for (width, height) in [(320, 700), (1900, 1100), (1000, 600)] {
    tab.resize(width, height)
    wait(200ms)
    expect not tab.is_visible(frost_words)
    before = boxes_of_page(tab)
    tab.click("Shut the door")
    wait(200ms)
    expect tab.is_visible(frost_words) and boxes_of_page(tab) == before

    words = tab.bounding_box(css(".frost span"))
    expect not tab.bounding_boxes(css("canvas, .controls, aside")).any(box => box.overlaps(words))
    expect words.x + words.width <= F64(width)
    tab.click("Open the door")
  }
}

fn is_cold_mist(seen: TestColor) -> Bool { seen.b > 150 and seen.b > seen.r + 30 }
fn is_warm_mist(seen: TestColor) -> Bool { seen.r > 140 and seen.r > seen.b + 30 }

test "cold air shows blue as it crosses the floor, and warm air orange as it comes in above" {
  set_time_limit(20m)
  tab = open_kitchen()
  expect is_cold_mist(color(tab, 30, 11)) and not is_cold_mist(color(tab, 72, 78))

  tab.click("Open the door")
  pass_minutes(tab, 5)
  expect is_warm_mist(color(tab, 30, 11)) and is_cold_mist(color(tab, 62, 78))
  pass_minutes(tab, 1)
  expect is_warm_mist(color(tab, 30, 11)) and is_cold_mist(color(tab, 72, 78))
  expect not is_cold_mist(color(tab, 82, 44)) and not is_warm_mist(color(tab, 82, 44))
}

fn is_cheese(seen: TestColor) -> Bool { seen.r > 230 and 170 < seen.g < 215 and seen.b < 90 }
fn is_green(seen: TestColor) -> Bool { seen.g > 140 and seen.g > max(seen.r, seen.b) + 15 }

test "food stands on the shelves, in green halos while it's fresh" {
  set_time_limit(20m)
  tab = open_kitchen()
  expect is_cheese(color(tab, 39, 21)) and is_green(color(tab, 38, 64.5))
  expect is_green(color(tab, 41.75, 20.2)) and not is_green(color(tab, 45, 20.2))
}

fn is_under_a_label(tab: BrowserTab, space: Rect) -> Bool {
  canvas = tab.bounding_box(css("canvas"))
  (left, top) = pixel_for(tab, F64(space.left), F64(space.top))
  (right, bottom) = pixel_for(tab, F64(space.right), F64(space.bottom))
  Level.all.any(level => {
    label = tab.bounding_box(css(".shelf.level-{level.name}"))
    (x, y) = (label.x - canvas.x, label.y - canvas.y)
    x < right and left < x + label.width and y < bottom and top < y + label.height
  })
}

test "in a crammed fridge, the hemmed-in eggs show their halo, and no label covers a food" {
  set_time_limit(20m)
  tab = open_kitchen()
  tab.click("Crammed")
  for lens in ["Kitchen", "Heat"] {
    tab.click(lens)
    look(tab)
    for (x, y) in [(30.0, 21.8), (38.5, 21.8), (33.4, 19.0), (33.4, 22.5)] {
      expect [0.1, 0.25, 0.4].any(step => is_green(color(tab, x + step, y + step)))
    }

    expect not Packing.crammed.contents().any(item => is_under_a_label(tab, item.space))
  }
}

test "on any screen, the labels keep off wherever food can stand, and give way to one that's held" {
  set_time_limit(20m)
  tab = open_kitchen()
  tab.click("Open the door")
  pass_minutes(tab, 5)
  tab.set_gpu_drawing(false)
  for (width, height) in [(320, 700), (1900, 1100), (1000, 600)] {
    tab.resize(width, height)
    expect not is_under_a_label(tab, plan.rect(17, 0, 103, 80))
    expect not is_under_a_label(tab, plan.rect(0, 0, 120, 6))
    expect tab.bounding_box(css(".shelf.level-top")).x >= 0
  }

  point(tab, 112, 27)
  tab.pointer_down()
  point(tab, 14, 26)
  wait(200ms)
  expect tab.count(css(".shelf")) == 3 and tab.count(css(".shelf.level-upper")) == 0
  tab.pointer_up()
  wait(200ms)
  expect tab.count(css(".shelf")) == 4
}

fn is_lit(seen: TestColor) -> Bool { (seen.r, seen.g, seen.b) == (0xff, 0xb0, 0x40) }

test "once the sensor is warm, the lamps light, one coil frosts and the other glows" {
  set_time_limit(20m)
  tab = open_kitchen()
  expect not is_lit(color(tab, 45.5, 46.5)) and not is_lit(color(tab, 23.5, 75))
  expect color(tab, 13.5, 51.5).r < 150 and color(tab, 4.5, 51.5).r < 150

  tab.click("Open the door")
  pass_minutes(tab, 9)
  expect is_lit(color(tab, 45.5, 46.5)) and is_lit(color(tab, 23.5, 75))
  expect color(tab, 13.5, 51.5).r > 160 and color(tab, 4.5, 51.5).r > 180

  // The beads of heat move, so this looks along a stretch of the pipe that always has one.
  expect List.filled_by(8, k => color(tab, 6 + F64(k) * 0.4, 76.4)).any(is_lit)
}

// Moves the mouse to a place in the kitchen.
fn point(tab: BrowserTab, x: F64, y: F64) {
  (across, down) = pixel_for(tab, x, y)
  tab.point_at(css("canvas"), across, down)
}

fn point_at(tab: BrowserTab, spot: Spot) {
  (across, down) = pixel_of(tab, spot)
  tab.point_at(css("canvas"), across, down)
}

test "cheese is dragged from the rack to the table, where its halo turns from green to yellow" {
  set_time_limit(20m)
  tab = open_kitchen()
  expect is_cheese(color(tab, 112, 27))
  bare_wall = color(tab, 100, 54)
  point(tab, 112, 27)
  tab.pointer_down()
  point(tab, 100, 44)
  look(tab)
  expect is_cheese(color(tab, 100, 44)) and color(tab, 100, 54).g > bare_wall.g + 30
  expect tab.texts(css(".tag small")) == ["Never been warm"]

  tab.pointer_up()
  point(tab, 100, 54)
  pass_minutes(tab, 1)
  expect is_cheese(color(tab, 100, 54)) and is_green(color(tab, 102.75, 53.2))

  pass_minutes(tab, 32)
  ring = color(tab, 102.75, 53.2)
  expect ring.r > 170 and ring.g > 150 and ring.b < 110
  expect tab.texts(css(".tag > *")) == ["Cheese, 14.3°", "26 min spent warm"]
}

// Moves the keyboard's ring by this many cells. It starts at 60, 40.
fn steer(tab: BrowserTab, across: Int, down: Int) {
  for (cells, back, forth) in [(across, "left", "right"), (down, "up", "down")] {
    key = if cells < 0 { back } else { forth }
    for _ in 0..cells.abs() / 5 { tab.press("shift+{key}") }
    for _ in 0..cells.abs() % 5 { tab.press(key) }
  }

  wait(200ms)
}

// The picture has the focus, and Bare is paused in it.
fn open_for_keys() -> BrowserTab {
  tab = open_kitchen()
  tab.set_gpu_drawing(false)
  for button in ["Pause", "Bare"] { tab.click(button) }
  tab.focus(css("canvas"))
  tab
}

test "the keyboard alone puts soup on a shelf" {
  set_time_limit(20m)
  tab = open_for_keys()
  steer(tab, 32, -15)
  tab.press("space")
  steer(tab, -62, 9)
  tab.press("space")
  steer(tab, 0, -8)
  expect tab.count(css(".tag")) == 0
  steer(tab, 0, 10)
  expect tab.texts(css(".tag > *")) == ["Soup, 70.0°", "Never been warm"]
}

test "the keyboard does all else that a pointer does, and is interrupted when the focus leaves" {
  set_time_limit(20m)
  tab = open_for_keys()

  // The sensor goes from its usual place to the top shelf.
  steer(tab, -15, 6)
  tab.press("enter")
  steer(tab, -20, -30)
  tab.press("enter")
  steer(tab, 1, 0)
  expect tab.texts(css(".tag strong")) == ["Sensor, 4.0°"]

  // The milk is carried to the rack, and is still held there when the focus moves on.
  steer(tab, 2, 32)
  expect tab.texts(css(".tag strong")) == ["Milk, 4.0°"]
  tab.press("space")
  steer(tab, 72, -40)
  tab.press("tab")
  wait(200ms)
  tab.focus(css("canvas"))
  steer(tab, -72, 40)
  expect is_marked(tab, "Bare") and tab.texts(css(".tag strong")) == ["Milk, 4.0°"]

  // Letting go of it there throws it away.
  tab.press("space")
  steer(tab, 72, -40)
  tab.press("space")
  steer(tab, -72, 40)
  expect tab.count(css(".tag")) == 0

  // The door is pulled half its span, which is 30 degrees.
  steer(tab, 20, -28)
  tab.press("space")
  steer(tab, 11, 0)
  tab.press("space")
  wait(1s)
  look(tab)
  expect color(tab, 59.2, 20).g > 180 and color(tab, 48.2, 20).g < 160

  steer(tab, 9, 24)
  still = colors_across(tab, 44)
  tab.press("space")
  steer(tab, 10, 0)
  expect colors_across(tab, 44).sum(seen => seen.r) > still.sum(seen => seen.r) + 20
}

// Puts a finger down on the first spot, and drags it through the rest.
fn touch(tab: BrowserTab, path: [Spot]) {
  for k, spot in path {
    (x, y) = pixel_of(tab, spot)
    if k == 0 { tab.finger_down(css("canvas"), x, y) } else { tab.finger_move(css("canvas"), x, y) }
    wait(200ms)
  }
}

fn cancel_touch(tab: BrowserTab) {
  tab.cancel_touch()
  wait(200ms)
}

// The name of whatever is at a spot, if anything is.
fn names_at(tab: BrowserTab, spot: Spot) -> List<Text> {
  point_at(tab, spot)
  wait(200ms)
  tab.texts(css(".tag strong"))
}

// These keep clear of the notice across the middle of a page that has no GPU.
const on_door = Spot { x: 48, y: 20 }
const on_milk = Spot { x: 28, y: 48 }
const on_rack_soup = Spot { x: 92, y: 25 }
const over_rack = Spot { x: 100, y: 8 }
const over_shelf = Spot { x: 25, y: 20 }

test "an interrupted touch on the door leaves it shut" {
  set_time_limit(20m)
  tab = open_paused(:bare)
  touch(tab, [on_door])
  cancel_touch(tab)
  expect tab.is_visible("Open the door")

  touch(tab, [on_door])
  tab.finger_up()
  wait(200ms)
  expect tab.is_visible("Shut the door")
}

test "an interrupted touch puts the milk back on its shelf, and soup back on the rack" {
  set_time_limit(20m)
  tab = open_paused(:bare)
  touch(tab, [on_milk, over_rack])
  expect not is_marked(tab, "Bare")
  cancel_touch(tab)
  expect is_marked(tab, "Bare") and names_at(tab, on_milk) == ["Milk, 4.0°"]

  touch(tab, [on_rack_soup, over_shelf])
  expect tab.texts(css(".tag strong")) == ["Soup, 70.0°"]
  cancel_touch(tab)
  expect is_marked(tab, "Bare") and names_at(tab, over_shelf) == []
}

// The ways that a gesture can end without being let go of.
type Interruption = touch_cancelled | focus_lost | pointer_takes_over

// Takes hold at one spot, moves to another, and is interrupted there.
fn interrupt(tab: BrowserTab, from: Spot, to: Spot, interruption: Interruption) {
  if interruption is :touch_cancelled {
    touch(tab, [from, to])
    cancel_touch(tab)
    return
  }

  tab.focus(css("canvas"))
  steer(tab, from.x - 60, from.y - 40)
  tab.press("space")
  steer(tab, to.x - from.x, to.y - from.y)
  if interruption is :focus_lost {
    tab.press("tab")
  } else {
    point(tab, 80, 10)
    tab.pointer_down()
    tab.pointer_up()
  }

  tab.focus(css("canvas"))
  steer(tab, 60 - to.x, 40 - to.y)
}

test "however and wherever it's interrupted, a gesture taps nothing, and loses and adds no food" {
  set_time_limit(20m)
  (tab, interruption) = (open_paused(:bare), each(Interruption.all))
  over_floor = Spot { x: 70, y: 77 }
  for from in [on_milk, on_rack_soup] {
    for to in [from, over_rack, over_shelf, over_floor] {
      interrupt(tab, from, to, interruption)
      expect is_marked(tab, "Bare") and names_at(tab, over_floor) == []
    }
  }

  interrupt(tab, on_door, on_door, interruption)
  expect tab.is_visible("Open the door")

  // A door or a sensor that has been dragged stays where it has got to.
  interrupt(tab, plan.usual_sensor, over_shelf, interruption)
  expect names_at(tab, over_shelf) == ["Sensor, 4.0°"]
  interrupt(tab, on_door, Spot { x: 59, y: 20 }, interruption)
  expect tab.is_visible("Shut the door")
}

test "the controls repack the fridge, turn the dial and pause the air" {
  set_time_limit(20m)
  tab = open_kitchen()
  tab.click("Bottles")
  tab.type("Thermostat", "1")
  pass_minutes(tab, 1)
  expect not is_cheese(color(tab, 39, 21)) and color(tab, 24, 21.5).b > 200
  expect tab.is_visible("Thermostat, 1°C") and is_lit(color(tab, 23.5, 75))

  tab.click("Pause")
  tab.click("Open for 10 min")
  pass_minutes(tab, 4)
  expect not is_cold_mist(color(tab, 62, 78))
  tab.click("5×")
  pass_minutes(tab, 2)
  expect is_cold_mist(color(tab, 62, 78))
}

// Each is written as "x,y".
fn chart_points(tab: BrowserTab, level: Level) -> List<Text> {
  line = tab.attribute(css("polyline.level-{level.name}"), "points") else panic("there's no line")
  line.split(' ').list().map(it => Text(it))
}

// The numbers that the matching elements show, without their unit.
fn figures(tab: BrowserTab, selector: Str, unit: Str) -> List<F64> {
  tab.texts(css(selector)).map(text => text.replace(unit, "").to_float() else panic("not a number"))
}

test "the instruments show each shelf's air, and a heat balance that adds up" {
  set_time_limit(20m)
  tab = open_kitchen()

  // A few seconds have passed, and the top shelf has the ceiling to warm it.
  expect tab.texts(css(".shelf")) == ["4.1°", "4.0°", "4.0°", "4.0°"]
  expect tab.texts(css(".balance dd")) == ["0.0 Wh", "0.0 Wh", "0.0 Wh"]

  // On the lowest setting the motor starts at once, and 88 watts for six minutes is 8.8 Wh.
  tab.type("Thermostat", "1")
  tab.click("Open the door")
  pass_minutes(tab, 6)
  [taken, work, given] = figures(tab, ".balance dd", " Wh") else panic("there are three figures")
  expect work == 8.8 and taken > work and (taken + work - given).abs() < 0.001

  shelves = figures(tab, ".shelf", "°")
  expect shelves[0] > shelves[1] > shelves[2] > shelves[3]
  expect chart_points(tab, :top).size == 18
}

test "the heat taken from inside never counts down, even when the coil can get no colder" {
  set_time_limit(20m)
  tab = open_kitchen()
  tab.set_gpu_drawing(false)
  tab.type("Thermostat", "1")
  tab.click("Open the door")
  wait(35s)
  var taken = List<F64>()
  for _ in 0..20 {
    wait(100ms)
    taken.push(figures(tab, ".balance dd", " Wh")[0])
  }

  expect taken[0] > 20 and taken == taken.sorted()
}

test "the first opening is written down, and stays there after the fridge is repacked" {
  set_time_limit(20m)
  tab = open_kitchen()
  expect tab.is_visible("Nobody has opened the door yet.")
  pass_minutes(tab, 27)
  expect tab.texts(css(".openings td"))[3] == "13 min…"
  expect tab.has_text(css("aside"), "2° above the thermostat for 5 minutes on end")
  pass_minutes(tab, 4)
  tab.click("Bare")
  tab.click("Open the door")
  pass_minutes(tab, 3)
  cells = tab.texts(css(".openings td"))
  expect cells[..4] == ["Bare", "3 min", "Top", "…"]
  expect cells[5..9] == ["Weekly shop", "10 min", "Top", "13 min 9 s"]
}

test "an opening of 15 seconds gets a mark on the chart" {
  set_time_limit(20m)
  tab = open_paused(:bare)

  // At this rate, each frame is one of the kitchen's seconds.
  tab.set_frame_rate(60)
  wait(200ms)
  for (button, seconds) in [("1×", 22), ("Open the door", 15), ("Shut the door", 60)] {
    tab.click(button)
    wait(1s * seconds / 60)
  }

  expect tab.texts(css(".openings td"))[1] == "15 s"

  // The mark is on the chart's second stretch of 20 seconds.
  expect tab.attribute(css(".chart .door"), "d") == "M25.7 58H27.4"
}

test "the heat camera shows hot soup's cells cooling from the outside in" {
  set_time_limit(20m)
  tab = open_kitchen()
  tab.click("Heat")
  point(tab, 92, 25)
  tab.pointer_down()
  point(tab, 100, 50)
  tab.pointer_up()
  pass_minutes(tab, 7)
  (middle, corner) = (color(tab, 100.5, 52.5), color(tab, 96.72, 49.72))
  expect middle.r > 240 and middle.b > 200 and corner.r > 240 and corner.b < 150

  (room, fridge) = (color(tab, 60, 50), color(tab, 30, 28))
  expect room.g < 40 and room.r > room.g and fridge.b > 200 and fridge.g > fridge.r
  expect tab.is_visible("Colors show temperature")
}

test "a new packing that's chosen while paused has none of the last one's cold air" {
  set_time_limit(20m)
  tab = open_kitchen()
  tab.click("Open the door")
  pass_minutes(tab, 5)
  tab.click("Pause")
  spilled = color(tab, 62, 78)
  tab.click("Crammed")
  look(tab)
  expect is_cold_mist(spilled) and color(tab, 62, 78).b < 90
}

// It keeps to the left of the cat, who goes on breathing while the kitchen is paused.
fn heat_picture(tab: BrowserTab) -> List<TestColor> {
  look(tab)
  List.filled_by(96, k => color(tab, 2.3 + F64(k % 12) * 6.4, 8.3 + F64(k / 12) * 10))
}

fn look_alike(a: [TestColor], b: [TestColor]) -> Bool {
  List
    .filled_by(a.size, k => [a[k].r - b[k].r, a[k].g - b[k].g, a[k].b - b[k].b])
    .all(gaps => gaps.all(gap => gap.abs() <= 4))
}

test "while paused, the heat view shows the kitchen as it is, whatever was there before" {
  set_time_limit(20m)
  tab = open_kitchen()
  for button in ["Heat", "Pause", "Bottles"] { tab.click(button) }
  fresh = heat_picture(tab)

  // Hot soup stands in two places on the floor, and then goes back to the rack.
  point(tab, 92, 25)
  for (x, y) in [(55.0, 77.0), (66.0, 77.0), (92.0, 25.0)] {
    tab.pointer_down()
    point(tab, x, y)
    tab.pointer_up()
    look(tab)
  }

  expect look_alike(heat_picture(tab), fresh)

  for button in ["Open the door", "1×"] { tab.click(button) }
  pass_minutes(tab, 5)
  tab.click("Pause")
  expect not look_alike(heat_picture(tab), fresh)
  tab.click("Bottles")
  wait(1s)
  expect look_alike(heat_picture(tab), fresh)
}

fn is_fur(seen: TestColor) -> Bool { seen.r > 180 and seen.r > seen.g + 40 and seen.g > seen.b }

type Perch = bed | stool

// Each place where the cat is drawn.
fn cat_perches(tab: BrowserTab) -> List<Perch> {
  Perch.all.filter(
    perch => is_fur(if perch is :bed { color(tab, 104, 75.5) } else { color(tab, 81.6, 54.2) })
  )
}

test "the cat leaves her cushion for the stool when the cold reaches her" {
  set_time_limit(20m)
  tab = open_kitchen()
  expect cat_perches(tab) == [:bed]
  pass_minutes(tab, 10)
  expect cat_perches(tab) == [:stool]
}

test "the rack says how warm its food is, and when the kitchen can take no more" {
  set_time_limit(20m)
  tab = open_kitchen()
  tab.set_gpu_drawing(false)
  tab.click("Crammed")
  point(tab, 107, 16)
  wait(200ms)
  expect tab.texts(css(".tag > *")) == ["Jam, 21.0°", "Drag it onto a shelf"]

  for _ in 0..20 {
    tab.pointer_down()
    point(tab, 80, 70)
    tab.pointer_up()
    point(tab, 107, 16)
  }

  wait(200ms)
  expect tab.texts(css(".tag small")) == ["Put something back first"]
}

// The room's own air has no mist, so only the motes can change how it looks.
test "motes show where the air has been stirred" {
  set_time_limit(20m)
  tab = open_kitchen()
  still = colors_across(tab, 44)
  point(tab, 58, 44)
  tab.pointer_down()
  for x in 60..80 by 4 {
    point(tab, F64(x), 44)
    wait(100ms)
  }

  stirred = colors_across(tab, 44)
  expect stirred.sum(seen => seen.r) > still.sum(seen => seen.r) + 20
}

fn colors_across(tab: BrowserTab, y: F64) -> List<TestColor> {
  List.filled_by(40, k => color(tab, 62 + F64(k) / 2, y + F64(k % 5) / 2))
}

test "the kitchen is just as it was after the GPU is lost and found" {
  set_time_limit(20m)
  tab = open_kitchen()
  tab.click("Bare")
  tab.lose_gpu(missing_for: 1s)
  pass_minutes(tab, 4)
  expect is_cheese(color(tab, 37, 66)) and is_cold_mist(color(tab, 30, 30))
}

test "a browser without a GPU is told what it lacks" {
  tab = open_tab("/")
  expect tab.is_visible("This page needs a browser that has WebGPU.")
}

// ## Keeping a packing

// Drags a finger from one spot to another, and lifts it.
fn drag(tab: BrowserTab, from: Spot, to: Spot) {
  touch(tab, [from, to])
  tab.finger_up()
  wait(200ms)
}

fn start_with(tab: BrowserTab, name: Str) {
  tab.click(role(:button, name))
  wait(200ms)
}

// A packing is only marked while each of its foods is in its very place, and there are no others.
fn is_marked(tab: BrowserTab, name: Str) -> Bool {
  tab.attribute(role(:button, name), "aria-pressed") == "true"
}

// Gives the reason if it's refused.
fn keep_as(tab: BrowserTab, name: Str) -> Text? {
  tab.click("Keep this packing")
  tab.type("Name", name)
  tab.press("enter")
  reason = tab.texts(css("dialog [role=alert]")).first().map(it => Text(it))
  if reason is not none { tab.click("Cancel") }
  wait(200ms)
  reason
}

fn delete(tab: BrowserTab, name: Str) {
  tab.click("Delete {name}")
  tab.click("Delete")
  wait(200ms)
}

fn reload_paused(tab: BrowserTab) {
  tab.reload()
  wait(300ms)
  tab.click("Pause")
}

const ready_names: List<Text> = ["Bare", "Weekly shop", "Bottles", "Crammed"]

fn starts(tab: BrowserTab) -> List<Text> {
  tab.texts(css("[aria-label='Start again with'] [aria-pressed]"))
}

// It takes both lettuces off Crammed's top shelf.
fn keep_no_salad() -> BrowserTab {
  tab = open_paused(:crammed)
  for _ in 0..2 { drag(tab, Spot { x: 42, y: 20 }, over_rack) }
  expect keep_as(tab, " No salad ") is none
  tab
}

test "a kept packing survives a reload, and is gone for good once it's deleted" {
  set_time_limit(20m)
  tab = keep_no_salad()
  expect is_marked(tab, "No salad") and not is_marked(tab, "Crammed")
  reload_paused(tab)
  expect starts(tab) == ready_names + ["No salad"] and tab.count(css(".notice")) == 0
  start_with(tab, "No salad")
  expect is_marked(tab, "No salad") and names_at(tab, Spot { x: 42, y: 20 }) == []
  expect names_at(tab, Spot { x: 19, y: 20 }) == ["Water, 4.0°"]

  tab.click("Delete No salad")
  tab.click("Cancel")
  expect starts(tab) == ready_names + ["No salad"]
  delete(tab, "No salad")
  expect starts(tab) == ready_names and tab.is_focused("Keep this packing")
  reload_paused(tab)
  expect starts(tab) == ready_names and tab.count(css(".notice")) == 0
}

test "each packing that can't be kept is told why" {
  set_time_limit(20m)
  tab = keep_no_salad()
  expect keep_as(tab, "Other") == "This arrangement already has a name: “No salad”."
  start_with(tab, "Bottles")
  expect keep_as(tab, "Mine") == "This arrangement already has a name: “Bottles”."

  drag(tab, Spot { x: 23, y: 18 }, over_rack)
  expect keep_as(tab, "no SALAD") == "There's already a packing called “No salad”."
  expect keep_as(tab, "bare") == "There's already a packing called “Bare”."
  expect keep_as(tab, " ") == "Give it a name."
  expect keep_as(tab, "x".repeat(21)) == "A name can have at most 20 characters."

  for k, (x, y) in [(30, 18), (37, 18), (23, 63), (30, 63), (37, 63)] {
    expect keep_as(tab, "Fewer {k}") is none
    drag(tab, Spot { x, y }, over_rack)
  }

  expect keep_as(tab, "Seventh") == "You can keep 6 packings. Delete one first."
  expect starts(tab).size == 10
}

test "kept soup starts again at the dial's temperature, and milk on the table isn't kept" {
  set_time_limit(20m)
  tab = open_paused(:bare)
  on_table = Spot { x: 100, y: 50 }
  drag(tab, on_rack_soup, over_shelf)
  drag(tab, on_milk, on_table)
  expect names_at(tab, over_shelf) == ["Soup, 70.0°"] and names_at(tab, on_table) == ["Milk, 4.0°"]
  expect keep_as(tab, "Soup") is none

  tab.type("Thermostat", "6")
  start_with(tab, "Soup")
  expect names_at(tab, over_shelf) == ["Soup, 6.0°"]
  expect names_at(tab, on_table) == [] and names_at(tab, on_milk) == []
}

test "a stored packing whose foods overlap is left out with a notice, and so is nonsense" {
  set_time_limit(20m)
  tab = keep_no_salad()
  start_with(tab, "Bare")
  drag(tab, on_milk, over_rack)
  expect keep_as(tab, "Cheeses") is none

  // The water on No salad's top shelf is pushed into the leftovers.
  stored = tab.stored(:local, "packings") else panic("nothing was stored")
  tab.store(:local, "packings", stored.replace(`"water","left":18,`, `"water","left":20,`))
  reload_paused(tab)
  notice = "Left out 1 kept packing that came back damaged or impossible."
  expect starts(tab) == ready_names + ["Cheeses"] and tab.texts(css(".notice span")) == [notice]
  start_with(tab, "Cheeses")
  expect names_at(tab, Spot { x: 36, y: 20 }) == ["Cheese, 4.0°"] and names_at(tab, on_milk) == []

  tab.click("Dismiss")
  reload_paused(tab)
  expect starts(tab) == ready_names + ["Cheeses"] and tab.count(css(".notice")) == 0

  tab.store(:local, "packings", "%$ nonsense ]")
  reload_paused(tab)
  expect starts(tab) == ready_names and tab.texts(css(".notice span")) == [notice]
}

test "if the browser won't save, the page says so, and has the packing until a reload" {
  set_time_limit(20m)
  tab = open_paused(:bare)
  tab.set_storage_full(true)
  drag(tab, on_milk, over_rack)
  expect keep_as(tab, "Cheeses") is none and starts(tab) == ready_names + ["Cheeses"]
  expect tab.has_text(css(".notice"), "This browser won't save your packings")

  // The next save that works has both.
  tab.set_storage_full(false)
  drag(tab, Spot { x: 36, y: 20 }, over_rack)
  expect keep_as(tab, "Cheese") is none and tab.count(css(".notice")) == 0
  reload_paused(tab)
  expect starts(tab) == ready_names + ["Cheeses", "Cheese"]
}

test "two tabs that are both naming a packing lose neither, and can't share a name" {
  set_time_limit(20m)
  (first, second) = (open_paused(:bare), open_paused(:bottles))
  drag(first, on_milk, over_rack)
  drag(second, Spot { x: 23, y: 18 }, over_rack)
  for tab in [first, second] {
    tab.click("Keep this packing")
    tab.type("Name", "Mine")
  }

  for tab in [first, second] { tab.click("Keep") }
  expect second.is_visible("There's already a packing called “Mine”.")
  second.type("Name", "Yours")
  second.click("Keep")
  wait(200ms)
  for tab in [first, second] { expect starts(tab) == ready_names + ["Mine", "Yours"] }
}

// ## Settling the argument

// The times are in seconds.
fn set_side(tab: BrowserTab, party: Str, packing: Str, openings: Int, open: Int, shut: Int = 0) {
  tab.type("Packing for {party}", packing)
  tab.type("Openings for {party}", "{openings}")
  for (label, seconds) in [("Each open", open), ("Shut between", shut)] {
    if seconds == 0 { continue }
    tab.type("{label} for {party}, minutes", "{seconds / 60}")
    tab.type("{label} for {party}, seconds", "{seconds % 60}")
  }
}

fn settings_of(tab: BrowserTab, party: Str) -> List<Text> {
  [
    "Packing for X",
    "Dial for X",
    "Openings for X",
    "Each open for X, minutes",
    "Each open for X, seconds",
    "Shut between for X, minutes",
    "Shut between for X, seconds",
  ].map(label => tab.value(label.replace("X", party)))
}

test "the sides start as one long look against ten short ones, and refuse what's out of bounds" {
  set_time_limit(20m)
  tab = open_paused(:bare)
  expect settings_of(tab, "A") == ["Weekly shop", "4", "1", "10", "0", "5", "0"]
  expect settings_of(tab, "B") == ["Weekly shop", "4", "10", "1", "0", "5", "0"]
  expect tab.is_disabled("Shut between for A, minutes")

  for (openings, open, shut, reason) in [
    (2, 1800, 5, "It must end within the first hour, but would take 60 min 5 s."),
    (0, 60, 5, "There must be 1 to 20 openings."),
    (21, 60, 5, "There must be 1 to 20 openings."),
    (2, 4, 5, "Each opening must last 5 s to 30 min, in whole numbers."),
    (2, 5, 4, "The time shut between must be 5 s to 30 min, in whole numbers."),
  ] {
    set_side(tab, "B", "Bare", openings, open, shut)
    expect tab.texts(css(".party-b [role=alert]")) == [reason]
    expect tab.is_disabled("Watch B") and not tab.is_disabled("Watch A")
  }

  set_side(tab, "B", "Bare", 2, 1795, 10)
  expect tab.count(css(".party [role=alert]")) == 0 and not tab.is_disabled("Watch B")
}

test "watching a side takes its packing and its dial, and plays its routine at the chosen speed" {
  set_time_limit(20m)
  tab = open_paused(:bare)
  set_side(tab, "B", "Bottles", 2, 40, 20)
  tab.type("Dial for B", "6")
  tab.click("Watch B")
  wait(1s)
  expect is_marked(tab, "Bottles") and tab.is_visible("Thermostat, 6°C")
  expect tab.is_visible("Shut the door") and tab.is_visible("Nobody has opened the door yet.")

  tab.click("1×")
  wait(3s)
  cells = tab.texts(css(".openings td"))
  expect cells.size == 10 and cells[..2] == ["Bottles", "40 s"] and cells[5..7] == cells[..2]
  expect tab.is_visible("Open the door") and tab.is_visible("Latest openings")
  expect tab.has_text(css("aside"), "These rows aren't a fair comparison")
}

fn wait_for_trial(tab: BrowserTab) {
  expect tab.is_visible("Stop")
  wait(1s)
  expect tab.is_visible("Run")
}

fn run_trial(tab: BrowserTab) {
  tab.click("Run")
  wait_for_trial(tab)
}

fn results(tab: BrowserTab, party: Str) -> List<Text> {
  tab.texts(css(".figures td:nth-child({if party == "A" { 2 } else { 3 }})"))
}

fn verdicts(tab: BrowserTab) -> List<Text> { tab.texts(css(".verdict")) }
fn standing_out(tab: BrowserTab) -> List<Text> { tab.texts(css(".figures strong")) }

const no_results: List<Text> = List.filled(7, "–")

fn expect_short_looks_to_win(tab: BrowserTab) {
  expect results(tab, "A")
    == ["25.2 Wh", "51.5 Wh", "56.1 Wh", "Top", "13 min 22 s", "Cheese on Top, 6.9°", "None"]
  expect results(tab, "B")
    == ["19.6 Wh", "45.9 Wh", "58.6 Wh", "Top", "13 min 0 s", "Lettuce on Bottom, 7.5°", "None"]
  expect verdicts(tab) == ["B's door cost 5.6 Wh less, and only the routine differs."]
  expect tab.count(css(".verdict.warning")) == 0
  expect standing_out(tab) == ["25.2 Wh", "19.6 Wh"]
}

test "a trial finds that ten short looks beat one long one, and leaves a paused kitchen be" {
  set_time_limit(30m)
  tab = open_paused(:weekly, on: :no_layout)
  for button in ["Open the door", "1×"] { tab.click(button) }
  wait(2s)
  tab.click("Pause")
  wait(200ms)
  before = kitchen_as_shown(tab)
  expect results(tab, "A") == no_results and verdicts(tab) == []
  expect tab.texts(css(".figures td:first-child")) == [
    "The door's cost",
    "Cost in all",
    "Motor used",
    "First to warm",
    "Cold again in",
    "Warmest food",
    "Longest time above 8°C",
  ]

  run_trial(tab)
  expect_short_looks_to_win(tab)
  expect kitchen_as_shown(tab) == before
}

fn kitchen_as_shown(tab: BrowserTab) -> List<Text> {
  tab.texts(css(".kitchen, aside, [aria-pressed=true]")) + chart_points(tab, :top)
}

test "on a phone, the title is first, the sides are level, and six long names fit" {
  set_time_limit(20m)
  tab = open_paused(:bare)
  names = List.filled_by(6, k => "{"W".repeat(19)}{k}")
  lines = List.filled_by(
    6,
    k => json.fill(`{"name":?,"foods":[{"kind":"jam","left":?,"bottom":23}]}`, names[k], 20 + k),
  )

  tab.store(:local, "packings", lines.join("\n"))
  tab.resize(320, 700)
  tab.type("Packing for B", names[5])
  for button in ["1×", "Watch B"] { tab.click(button) }
  wait(300ms)
  expect tab.texts(css(".openings td"))[0] == names[5]

  // Watch has brought the picture back into sight.
  (title, picture) = (tab.bounding_box(css("h1")), tab.bounding_box(css("canvas")))
  expect title.y + title.height < picture.y and -1 < picture.y < 700 - picture.height + 1
  [a, b] = tab.bounding_boxes(css(".party")) else panic("there are two sides")
  expect a.y == b.y and a.x + a.width < b.x and b.x + b.width <= 320
  expect not tab.overflows_horizontally(css("html"))
}

test "a trial gives the same results while the kitchen is meddled with" {
  set_time_limit(30m)
  tab = open_paused(:weekly)
  for button in ["1×", "Run"] { tab.click(button) }
  tab.type("Thermostat", "1")
  tab.click("Open the door")
  for (from, to) in [
    (plan.usual_sensor, Spot { x: 45, y: 12 }),
    (on_rack_soup, Spot { x: 28, y: 28 }),
  ] {
    point_at(tab, from)
    tab.pointer_down()
    point_at(tab, to)
    wait(100ms)
    expect tab.texts(css(".tag strong"))[0]
      .starts_with(if from == on_rack_soup { "Soup" } else { "Sensor" })
    tab.pointer_up()
  }

  tab.click("Shut the door")
  wait_for_trial(tab)
  expect_short_looks_to_win(tab)
  expect tab.is_visible("Thermostat, 1°C") and not is_marked(tab, "Weekly shop")
}

fn progress(tab: BrowserTab) -> F64 {
  [value, most] = ["value", "max"].filter_map(
    name => tab.attribute(css("progress"), name)?.to_float()
  ) else panic("there's no progress")
  value / most
}

test "a run shows its progress, and ends at Stop or at any change to a side" {
  set_time_limit(20m)
  tab = open_paused(:weekly, on: :no_layout)
  tab.focus("Run")
  tab.press("enter")
  wait(50ms)
  early = progress(tab)
  wait(50ms)
  expect 0 < early < progress(tab) < 1
  tab.press("enter")
  expect tab.is_focused("Run") and tab.count(css("progress")) == 0

  for (label, typed) in [
    ("Packing for A", "Bare"),
    ("Dial for B", "5"),
    ("Each open for A, seconds", "1"),
    ("Shut between for B, minutes", "4"),
    ("Openings for B", "21"),
  ] {
    tab.click("Run")
    expect progress(tab) == 0
    wait(20ms)
    tab.type(label, typed)
    expect tab.is_visible("Run")
  }

  wait(2s)
  expect results(tab, "A") == no_results and results(tab, "B") == no_results
  expect tab.is_disabled("Run")
}

test "a door can cost more though its motor used less, and a peek can cost nothing" {
  set_time_limit(30m)
  tab = open_paused(:weekly, on: :no_layout)
  set_side(tab, "A", "Bottles", 1, 120)
  set_side(tab, "B", "Bottles", 1, 60)
  run_trial(tab)
  (longer, shorter) = (results(tab, "A"), results(tab, "B"))
  expect (longer[0], longer[2]) == ("5.0 Wh", "39.6 Wh")
  expect (shorter[0], shorter[2]) == ("1.5 Wh", "45.8 Wh")
  expect verdicts(tab) == ["B's door cost 3.5 Wh less, and only the routine differs."]

  before = results(tab, "A")
  set_side(tab, "B", "Crammed", 1, 15)
  expect results(tab, "A") == before and results(tab, "B") == no_results
  run_trial(tab)
  expect results(tab, "A") == before
  expect (results(tab, "B")[0], results(tab, "B")[3]) == ("0.0 Wh", "None")
}

test "two packings cost about the same, and a changed dial clears its side and earns a warning" {
  set_time_limit(30m)
  tab = open_paused(:weekly, on: :no_layout)
  set_side(tab, "B", "Bottles", 1, 600)
  run_trial(tab)
  bottles = results(tab, "B")
  expect results(tab, "A")[..2] == ["25.2 Wh", "51.5 Wh"] and bottles[..2] == ["26.5 Wh", "54.0 Wh"]
  expect verdicts(tab)
    == ["The two sides cost about the same in all, and only the packing differs."]
  expect standing_out(tab) == ["51.5 Wh", "54.0 Wh"]

  tab.type("Dial for A", "6")
  expect results(tab, "A") == no_results and results(tab, "B") == bottles and verdicts(tab) == []
  expect standing_out(tab) == []
  run_trial(tab)
  weekly = results(tab, "A")
  expect weekly[..2] == ["20.8 Wh", "44.1 Wh"] and weekly[5..] == ["Cheese on Top, 8.5°", "7 min"]
  expect results(tab, "B") == bottles
  expect tab.texts(css(".verdict.warning")) == [
    "A cost 9.9 Wh less in all, but both the packing and the dial differ, so this isn't a fair test of any one of them.",
  ]
}

test "a colder dial costs more in all, though the two doors cost about the same" {
  set_time_limit(30m)
  tab = open_paused(:weekly, on: :no_layout)
  for party in ["A", "B"] { set_side(tab, party, "Bottles", 1, 600) }
  tab.type("Dial for B", "5")
  run_trial(tab)
  expect results(tab, "A")[..2] == ["26.5 Wh", "54.0 Wh"]
  expect results(tab, "B")[..2] == ["25.2 Wh", "50.7 Wh"]
  expect verdicts(tab) == ["B cost 3.3 Wh less in all, and only the dial differs."]
}

test "a kept packing is tried against Crammed, and recovers in just that time when it's watched" {
  set_time_limit(30m)
  tab = keep_no_salad()
  reload_paused(tab)
  set_side(tab, "A", "No salad", 1, 600)
  set_side(tab, "B", "Crammed", 1, 600)
  run_trial(tab)
  (own, crammed) = (results(tab, "A"), results(tab, "B"))
  expect (own[0], own[4], own[6]) == ("25.5 Wh", "15 min 39 s", "None")
  expect crammed[0] == "24.8 Wh"
  expect crammed[4..] == ["19 min 40 s", "Lettuce on Top, 9.1°", "14 min 6 s"]

  for button in ["Watch A", "5×"] { tab.click(button) }
  wait(17s)
  expect tab.texts(css(".openings td"))[..4] == ["No salad", "10 min", "Top", "15 min 39 s"]
}

test "an empty fridge has no warmest food, an hour open isn't cold by the end, and a side outlives its packing" {
  set_time_limit(30m)
  tab = open_paused(:bare)
  for spot in [Spot { x: 36, y: 20 }, on_milk, Spot { x: 36, y: 66 }] { drag(tab, spot, over_rack) }
  expect keep_as(tab, "Empty") is none
  set_side(tab, "A", "Empty", 1, 600)
  set_side(tab, "B", "Bare", 2, 1795, 10)
  run_trial(tab)
  bare = results(tab, "B")
  expect results(tab, "A")[4..] == ["20 min 27 s", "No food", "None"]
  expect (bare[0], bare[4]) == ("116.0 Wh", "Not by the end")
  expect verdicts(tab)[1..] == ["B wasn't cold again by the end."]

  tab.click("Run")
  delete(tab, "Empty")
  expect tab.value("Packing for A") == "Weekly shop" and tab.is_visible("Run")
  expect results(tab, "A") == no_results and results(tab, "B") == bare and verdicts(tab) == []
}

// Keeps these foods and one more as a packing, under the name "One more".
fn keep_one_more(tab: BrowserTab, others: [Packed], kind: Kind, left: Int, bottom: Int) {
  added = Packed { kind, space: kind.standing(left, bottom) }
  contents = Contents.of(others + [added]) else panic("it can't stand there")
  var stored = ""
  saving.change(edit stored, it => it.keep("One more", contents))
  tab.store(:local, "packings", stored)
}

test "a jar of jam that keeps the frost guard acting rests the motor, and earns no warning of it" {
  set_time_limit(30m)
  tab = open_paused(:weekly, on: :no_layout)
  keep_one_more(tab, Packing.bottles.contents(), :jam, 17, 68)
  set_side(tab, "A", "One more", 1, 600)
  set_side(tab, "B", "Bottles", 1, 600)
  run_trial(tab)
  expect results(tab, "A")[..3] == ["13.7 Wh", "36.7 Wh", "19.8 Wh"]
  expect verdicts(tab)[1..] == ["A wasn't cold again by the end."]
}

// A lone box of leftovers between the Lower shelf and the door keeps the cold air from the sensor.
fn keep_plug(tab: BrowserTab) { keep_one_more(tab, [], :leftovers, 39, 53) }

test "a box that keeps the motor running loses, though its door costs less" {
  set_time_limit(30m)
  tab = open_paused(:weekly, on: :no_layout)
  keep_plug(tab)
  set_side(tab, "A", "One more", 1, 600)
  set_side(tab, "B", "Bottles", 1, 600)
  run_trial(tab)
  expect results(tab, "A")[..3] == ["25.6 Wh", "167.7 Wh", "171.0 Wh"]
  expect results(tab, "B")[..3] == ["26.5 Wh", "54.0 Wh", "59.3 Wh"]
  expect verdicts(tab) == [
    "B cost 113.7 Wh less in all, and only the packing differs.",
    "A wasn't cold again by the end.",
    "A's motor hardly rests even with the door shut, so its door's cost says little.",
  ]
}

test "a lettuce that leaves a shelf warm costs less in all, but earns a warning" {
  set_time_limit(30m)
  tab = open_paused(:weekly, on: :no_layout)
  keep_one_more(tab, Packing.weekly.contents(), :lettuce, 17, 15)
  set_side(tab, "A", "One more", 1, 600)
  set_side(tab, "B", "Weekly shop", 1, 600)
  run_trial(tab)
  expect standing_out(tab) == ["44.4 Wh", "51.5 Wh"]
  expect results(tab, "A")[4..6] == ["Not by the end", "Lettuce on Top, 12.2°"]
  expect verdicts(tab) == [
    "A cost 7.1 Wh less in all, and only the packing differs.",
    "A wasn't cold again by the end.",
  ]
}

test "a side that's cold again can still have a motor that hardly rests" {
  set_time_limit(30m)
  tab = open_paused(:weekly, on: :no_layout)
  keep_plug(tab)
  set_side(tab, "A", "One more", 1, 15)
  set_side(tab, "B", "Weekly shop", 1, 600)
  run_trial(tab)
  (own, weekly) = (results(tab, "A"), results(tab, "B"))
  expect own[..2] == ["12.9 Wh", "155.0 Wh"] and own[4] == "1 s"
  expect weekly[..2] == ["25.2 Wh", "51.5 Wh"]
  expect verdicts(tab) == [
    "B cost 103.5 Wh less in all, but both the packing and the routine differ, so this isn't a fair test of any one of them.",
    "A's motor hardly rests even with the door shut, so its door's cost says little.",
  ]
}

test "a motor that only the door keeps running earns no warning" {
  set_time_limit(30m)
  tab = open_paused(:weekly, on: :no_layout)
  set_side(tab, "B", "Bottles", 2, 1795, 10)
  run_trial(tab)

  // Ninety minutes of running is 132 Wh.
  expect results(tab, "B")[2] == "135.5 Wh"
  expect not verdicts(tab).is_empty() and not verdicts(tab).any(it => it.contains("motor"))
}

test "on a phone, a verdict that warns of both sides and both motors fits the screen" {
  set_time_limit(30m)
  tab = open_paused(:bare)
  tab.resize(320, 700)
  keep_plug(tab)
  set_side(tab, "A", "One more", 1, 600)
  set_side(tab, "B", "One more", 10, 60, 300)
  run_trial(tab)
  expect standing_out(tab) == ["25.6 Wh", "20.4 Wh"]
  expect verdicts(tab) == [
    "B's door cost 5.2 Wh less, and only the routine differs.",
    "Neither side was cold again by the end.",
    "Both motors hardly rest even with the door shut, so their doors' costs say little.",
  ]

  expect tab.texts(css(".verdict.warning")) == verdicts(tab)[1..]
  expect tab.bounding_boxes(css(".verdict, .figures table"))
    .all(it => it.x >= 0 and it.x + it.width <= 320)
  expect not tab.overflows_horizontally(css("html"))
}

// ## The room's warmth

fn set_room(tab: BrowserTab, room_setting: Int) {
  tab.type("Room", "{room_setting}")
  wait(200ms)
}

test "starting again keeps the room's warmth, and the same opening costs more in a warmer room" {
  set_time_limit(20m)
  (room_setting, recovery, used) = each(
    (21, "13 min 22 s", "30.5 Wh"),
    (30, "23 min 20 s", "47.0 Wh"),
    (15, "8 min 31 s", "25.4 Wh"),
  )

  tab = open_paused(:bare)
  expect tab.is_visible("Room, 21°C")
  if room_setting != 21 { set_room(tab, room_setting) }
  for button in ["Weekly shop", "Open for 10 min", "5×"] { tab.click(button) }
  wait(20s)
  expect tab.is_visible("Room, {room_setting}°C") and tab.value("Room") == "{room_setting}"
  expect tab.texts(css(".openings td")) == ["Weekly shop", "10 min", "Top", recovery, used]
  expect tab.has_text(css("aside"), "each depends on the dial, the room, the motor's cycle and")
}

test "moving the room's slider while paused leaves every shelf and food as it was" {
  set_time_limit(20m)
  tab = open_paused(:weekly)
  set_room(tab, 30)
  expect tab.is_visible("Room, 30°C") and tab.texts(css(".shelf")) == List.filled(4, "4.0°")
  tab.focus(css("canvas"))
  var ring = Spot { x: 60, y: 40 }
  for item in Packing.weekly.contents() {
    steer(tab, item.space.left - ring.x, item.space.top - ring.y)
    ring = Spot { x: item.space.left, y: item.space.top }
    expect tab.texts(css(".tag strong")) == ["{item.kind.label}, 4.0°"]
  }
}

test "the arrows move the room's slider by a degree from 15 to 30, and a reload puts it back" {
  set_time_limit(20m)
  tab = open_paused(:bare)
  tab.focus("Room")
  for (key, presses, room_setting) in [
    ("right", 1, 22), ("up", 3, 25), ("right", 9, 30), ("left", 1, 29), ("down", 20, 15),
  ] {
    for _ in 0..presses { tab.press(key) }
    wait(200ms)
    expect tab.is_visible("Room, {room_setting}°C") and tab.value("Room") == "{room_setting}"
  }

  reload_paused(tab)
  expect tab.is_visible("Room, 21°C") and tab.value("Room") == "21"
}

test "on any screen, the two sliders are side by side with their labels" {
  set_time_limit(20m)
  tab = open_paused(:bare)
  for width in [320, 360, 390, 430, 600, 1000, 1400] {
    tab.resize(width, 700)
    wait(200ms)
    [dial, room] =
      tab.bounding_boxes(css("[role=group]:has([type=range])")) else panic("there are two sliders")
    expect dial.y == room.y and 0 <= dial.x and dial.x + dial.width < room.x
    expect room.x + room.width <= F64(width) and not tab.overflows_horizontally(css("html"))
    expect tab.is_visible("Thermostat, 4°C") and tab.is_visible("Room, 21°C")
  }
}

test "a trial has the room at 21 wherever the slider is, and watching a side puts it back there" {
  set_time_limit(30m)
  tab = open_paused(:bare)
  set_room(tab, 30)
  run_trial(tab)
  expect_short_looks_to_win(tab)
  expect tab.is_visible("Room, 30°C") and tab.has_text(css("#argument"), "and the room at 21°C.")

  for button in ["Watch A", "5×"] { tab.click(button) }
  wait(17s)
  expect tab.is_visible("Room, 21°C") and tab.value("Room") == "21"
  expect tab.texts(css(".openings td"))[..4] == ["Weekly shop", "10 min", "Top", "13 min 22 s"]
}

test "the rack's water follows the room's slider, and one that has left the rack doesn't" {
  set_time_limit(20m)
  tab = open_paused(:bare)
  set_room(tab, 28)
  on_rack = [96, 101, 107, 89].map(x => Spot { x, y: 15 }) + [on_rack_soup]
  expect on_rack.flat_map(spot => names_at(tab, spot))
    == ["Water, 28.0°", "Pickles, 28.0°", "Jam, 28.0°", "Milk, 4.0°", "Soup, 70.0°"]

  on_table = Spot { x: 100, y: 53 }
  drag(tab, on_rack[0], on_table)
  set_room(tab, 15)
  expect names_at(tab, on_table) == ["Water, 28.0°"]
    and names_at(tab, on_rack[0]) == ["Water, 15.0°"]
}

// It keeps to the left of the cat, and clear of the fridge's own walls.
fn room_picture(tab: BrowserTab) -> List<TestColor> {
  look(tab)
  List.filled_by(32, k => color(tab, 57.3 + F64(k % 4) * 6.4, 1.3 + F64(k / 4) * 11))
}

test "a cold or a hot room is as clear as the usual one, until the fridge's air chases the cat" {
  set_time_limit(30m)
  tab = open_kitchen()
  for button in ["Pause", "Weekly shop"] { tab.click(button) }
  usual = room_picture(tab)
  set_room(tab, each(15, 30))
  expect look_alike(room_picture(tab), usual) and cat_perches(tab) == [:bed]
  tab.click("Weekly shop")
  expect look_alike(room_picture(tab), usual) and cat_perches(tab) == [:bed]

  for button in ["Open for 10 min", "1×"] { tab.click(button) }
  pass_minutes(tab, 7)
  expect is_cold_mist(color(tab, 62, 78)) and is_cold_mist(color(tab, 72, 78))
  pass_minutes(tab, 3)
  expect cat_perches(tab) == [:stool]

  // At this frame rate, that's two hours.
  tab.click("5×")
  pass_minutes(tab, 60)
  expect cat_perches(tab) == [:bed] and not is_cold_mist(color(tab, 72, 78))
}

// Nothing behind these places changes with the time of day.
fn wall_colors(tab: BrowserTab) -> List<TestColor> {
  look(tab)
  [(57.3, 10.3), (82.3, 20.3), (70.3, 44.3), (70.3, 55.3)].map(((x, y)) => color(tab, x, y))
}

test "the house's air shows as mist while it comes in, and the room is clear once it has settled" {
  set_time_limit(30m)
  tab = open_kitchen()
  tab.click("Weekly shop")
  clear = wall_colors(tab)
  set_room(tab, each(15, 30))
  tab.click("5×")
  pass_minutes(tab, 5)
  expect not look_alike(wall_colors(tab), clear)
  pass_minutes(tab, 85)
  expect look_alike(wall_colors(tab), clear)
}

// The highest point of any shelf's line. The chart's top is at 4.
fn chart_peak(tab: BrowserTab) -> F64 {
  points = Level.all.flat_map(level => chart_points(tab, level))
  heights = points.filter_map(it => it.cut(',').1?.to_float())
  heights.min() else panic("there are no points")
}

test "the chart has space for shelves in a hot room, and keeps it until the kitchen starts afresh" {
  set_time_limit(20m)
  tab = open_paused(:bare)
  expect tab.texts(css(".chart text")) == ["0°", "10°", "20°"]
  set_room(tab, 30)
  expect tab.texts(css(".chart text")).last() == "30°"
  for button in ["Bare", "Open the door", "5×"] { tab.click(button) }
  for _ in 0..2 {
    wait(29s)
    expect 12 < chart_peak(tab) < 25
  }

  // The hot hour is still on the chart after the slider has come down.
  set_room(tab, 15)
  wait(5s)
  expect 12 < chart_peak(tab) < 25 and tab.texts(css(".chart text")) == ["0°", "10°", "20°", "30°"]
  tab.click("Bare")
  wait(1s)
  expect tab.texts(css(".chart text")) == ["0°", "10°", "20°"]
}

// ## On a phone

// Drags a finger down the screen by this much, from a point on it.
fn swipe(tab: BrowserTab, x: F64, y: F64, down: F64) {
  page = tab.bounding_box(css("main"))
  tab.finger_down(css("main"), x - page.x, y - page.y)
  tab.finger_move(css("main"), x - page.x, y + down - page.y)
  tab.finger_up()
  wait(200ms)
}

fn is_in_sight(tab: BrowserTab, target: Str, height: Int) -> Bool {
  box = tab.bounding_box(target)
  box.y > -1 and box.y + box.height < F64(height) + 1
}

fn watching_on(width: Int, height: Int) -> BrowserTab {
  tab = open_paused(:bare)
  tab.resize(width, height)
  tab.click("Watch A")
  wait(300ms)
  tab
}

test "on a phone held sideways, Watch shows the whole picture, and a swipe beside it scrolls on" {
  set_time_limit(20m)
  (width, height) = each((844, 390), (667, 375), (800, 360))
  tab = watching_on(width, height)
  expect is_in_sight(tab, css("canvas"), height)

  for target in ["Shut the door", css(".figures tr:last-child td:first-child")] {
    expect not is_in_sight(tab, target, height)
    for _ in 0..20 {
      if not is_in_sight(tab, target, height) { swipe(tab, 20, 250, -150) }
    }

    expect is_in_sight(tab, target, height)
  }
}

test "on any screen, Watch shows the whole picture, and leaves a finger's width to scroll by" {
  set_time_limit(20m)
  tab = watching_on(390, 844)
  for width in [320, 390, 480, 568, 640, 740, 900, 901, 1024, 1400] {
    for height in [280, 320, 390, 480, 560, 610, 680, 844] {
      tab.resize(width, height)
      tab.click("Watch A")
      wait(100ms)
      picture = tab.bounding_box(css("canvas"))
      expect is_in_sight(tab, css("canvas"), height)
      expect picture.x >= 0 and picture.x + picture.width <= F64(width)

      beside = max(picture.x, F64(width) - picture.x - picture.width)
      expect beside >= 40 or F64(height) - picture.height >= 40

      // A phone that's held upright gives it the whole width.
      if width <= min(height, 900) { expect picture.width == F64(width) }
    }
  }
}

// Puts a finger down on a spot, takes it to each of these offsets in pixels, and lifts it.
fn slip(tab: BrowserTab, spot: Spot, offsets: [(F64, F64)], pause: Duration = 100ms) {
  (x, y) = pixel_of(tab, spot)
  tab.finger_down(css("canvas"), x, y)
  for (across, down) in offsets {
    tab.finger_move(css("canvas"), x + across, y + down)
    if pause > 0ms { wait(pause) }
  }

  tab.finger_up()
  wait(200ms)
}

const on_pizzas_end = Spot { x: 31, y: 51 }
const on_weekly_milk = Spot { x: 38, y: 48 }

test "a tap that slips by a few pixels opens the door, and leaves the pizza be" {
  set_time_limit(20m)
  (tab, pixels) = (open_paused(:weekly, on: :screen(390, 844)), each(3.0, 8.0))
  slip(tab, on_door, [(0.0, pixels)])
  expect tab.is_visible("Shut the door")
  slip(tab, on_pizzas_end, [(pixels, 0.0)])
  expect is_marked(tab, "Weekly shop")
}

test "a finger that has gone far is still dragging when it comes back" {
  set_time_limit(20m)
  tab = open_paused(:weekly, on: :screen(390, 844))
  slip(tab, on_weekly_milk, [(-30.0, 0.0), (-6.0, 0.0)])
  expect [33, 34, 38, 39].map(x => names_at(tab, Spot { x, y: 46 }).size) == [0, 1, 1, 0]
  expect names_at(tab, Spot { x: 34, y: 52 }) == ["Milk, 4.0°"]
}

// Offsets of this many pixels, in five directions.
fn all_around(pixels: F64) -> List<(F64, F64)> {
  [(1.0, 0.0), (0.6, 0.8), (-0.8, 0.6), (-0.6, -0.8), (0.0, -1.0)].map(
    ((across, down)) => (across * pixels, down * pixels)
  )
}

test "on any screen, a finger that stays within 10 pixels taps whatever it came down on" {
  set_time_limit(20m)
  (width, height) = each((320, 700), (844, 390), (2600, 1700))
  tab = open_paused(:weekly, on: :screen(width, height))
  for offset in all_around(9.8) {
    for (spot, label) in [
      (on_pizzas_end, "Pizza, 4.0°"),
      (Spot { x: 18, y: 45 }, "Jam, 4.0°"),
      (plan.usual_sensor, "Sensor, 4.0°"),
      (Spot { x: 114, y: 36 }, "Eggs, 4.0°"),
    ] {
      slip(tab, spot, [offset])
      expect tab.texts(css(".tag strong")) == [label] and is_marked(tab, "Weekly shop")
    }

    was_open = tab.is_visible("Shut the door")
    slip(tab, on_door, [offset])
    expect tab.is_visible("Shut the door") != was_open
  }

  // The sensor hasn't moved, and no eggs have fallen from the rack.
  expect names_at(tab, Spot { x: 46, y: 47 }) == ["Sensor, 4.0°"]
  expect names_at(tab, Spot { x: 44, y: 45 }) == ["Sensor, 4.0°"]
  expect [55, 79].flat_map(y => names_at(tab, Spot { x: 111, y })) == []
}

test "on any screen, a finger that has gone past 10 pixels is no tap, however soon it's back" {
  set_time_limit(20m)
  (width, height) = each((320, 700), (2600, 1700))
  tab = open_paused(:weekly, on: :screen(width, height))
  for offset in all_around(10.2) {
    for pause in [100ms, 0ms] {
      slip(tab, on_door, [offset, (0.0, 0.0)], pause: pause)
      expect tab.is_visible("Open the door")
    }
  }
}

test "a mouse needs no 10 pixels to drag, even after a finger's tap" {
  set_time_limit(20m)
  tab = open_paused(:weekly, on: :screen(390, 844))
  slip(tab, on_weekly_milk, [])
  point_at(tab, on_weekly_milk)
  tab.pointer_down()
  point_at(tab, Spot { x: 37, y: 48 })
  tab.pointer_up()
  expect names_at(tab, Spot { x: 35, y: 48 }) == ["Milk, 4.0°"]
}

// ## More cases

test "a dial at 3 costs less in all than one at 1, though its food gets warmer" {
  set_time_limit(30m)
  tab = open_paused(:weekly, on: :no_layout)
  set_side(tab, "B", "Weekly shop", 1, 600)
  tab.type("Dial for A", "3")
  tab.type("Dial for B", "1")
  run_trial(tab)
  expect results(tab, "A")
    == ["28.2 Wh", "54.6 Wh", "59.8 Wh", "Top", "14 min 17 s", "Cheese on Top, 6.1°", "None"]
  expect results(tab, "B")
    == ["31.0 Wh", "62.5 Wh", "63.9 Wh", "Top", "16 min 18 s", "Cheese on Top, 4.6°", "None"]
  expect verdicts(tab) == ["A cost 7.9 Wh less in all, and only the dial differs."]
  expect tab.count(css(".verdict.warning")) == 0
}

test "a food's time above 8 degrees is given to the second, even when it's over an hour" {
  set_time_limit(30m)
  tab = open_paused(:weekly, on: :no_layout)
  set_side(tab, "A", "Crammed", 1, 1800)
  set_side(tab, "B", "Crammed", 20, 90, 90)
  for party in ["A", "B"] { tab.type("Dial for {party}", "7") }
  run_trial(tab)
  expect (results(tab, "A")[6], results(tab, "B")[6]) == ("90 min 27 s", "103 min 23 s")
  expect verdicts(tab)[0] == "B's door cost 7.2 Wh less, and only the routine differs."
}

test "a timed opening that's asked for again goes on for ten minutes more, in the same row" {
  set_time_limit(20m)
  tab = open_paused(:weekly)
  for button in ["Open for 10 min", "1×"] { tab.click(button) }
  wait(4s)
  for button in ["Open for 10 min", "5×"] { tab.click(button) }

  // At this frame rate, that's an hour.
  wait(30s)
  expect tab.texts(css(".openings td"))
    == ["Weekly shop", "14 min", "Top", "14 min 14 s", "38.0 Wh"]
}

test "the chart fills up for an hour, and then drops its oldest stretches" {
  set_time_limit(20m)
  tab = open_paused(:bare)
  for button in ["Open for 10 min", "5×"] { tab.click(button) }
  for (points, door_marks) in [(120, 30), (180, 0), (180, 0)] {
    // At this frame rate, that's 40 minutes.
    wait(20s)
    marks = tab.attribute(css(".chart .door"), "d") else panic("there's no path")
    expect chart_points(tab, :top).size == points
      and marks.bytes.count(it => it == 'M') == door_marks
  }
}

test "a side whose packing is deleted in another tab goes back to Weekly shop" {
  set_time_limit(20m)
  (first, second) = (open_paused(:bare), open_paused(:bare))
  drag(first, on_milk, over_rack)
  expect keep_as(first, "Cheeses") is none
  second.type("Packing for A", "Cheeses")
  expect second.value("Packing for A") == "Cheeses"
  delete(first, "Cheeses")
  expect second.value("Packing for A") == "Weekly shop" and starts(second) == ready_names
}

test "a packing may be called what the table calls one with no name" {
  set_time_limit(20m)
  tab = open_paused(:bare)
  drag(tab, on_milk, over_rack)
  expect keep_as(tab, "Your own") is none and starts(tab) == ready_names + ["Your own"]
}
