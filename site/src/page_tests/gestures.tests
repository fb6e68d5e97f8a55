// What the mouse, the keyboard and a finger do in the picture.
import test_tabs { BrowserTab, css, wait }
import ../rules/plan { Spot }
import ./helpers {
  color, colors_across, is_cheese, is_green, is_marked, look, names_at, on_door, on_milk,
  on_rack_soup, open_kitchen, open_paused, over_rack, over_shelf, pass_minutes, pixel_of, point,
  point_at, steer, touch,
}

with test_tabs

// ## The mouse

test "cheese is dragged from the rack to the table, where its halo turns from green to yellow" {
  set_time_limit(20m)
  tab = open_kitchen()
  expect is_cheese(color(tab, 112, 27))
  bare_wall = color(tab, 100, 54)
  point(tab, 112, 27)
  tab.pointer_down()
  point(tab, 100, 44)
  look(tab)
  expect is_cheese(color(tab, 100, 44)) and color(tab, 100, 54).g > bare_wall.g + 30
  expect tab.texts(css(".tag small")) == ["Never been warm"]

  tab.pointer_up()
  point(tab, 100, 54)
  pass_minutes(tab, 1)
  expect is_cheese(color(tab, 100, 54)) and is_green(color(tab, 102.75, 53.2))

  pass_minutes(tab, 32)
  ring = color(tab, 102.75, 53.2)
  expect ring.r > 170 and ring.g > 150 and ring.b < 110
  expect tab.texts(css(".tag > *")) == ["Cheese, 14.3°", "26 min spent warm"]
}

test "the rack says how warm its food is, and when the kitchen can take no more" {
  set_time_limit(20m)
  tab = open_kitchen()
  tab.set_gpu_drawing(false)
  tab.click("Crammed")
  point(tab, 107, 16)
  wait(200ms)
  expect tab.texts(css(".tag > *")) == ["Jam, 21.0°", "Drag it onto a shelf"]

  for _ in 0..20 {
    tab.pointer_down()
    point(tab, 80, 70)
    tab.pointer_up()
    point(tab, 107, 16)
  }

  wait(200ms)
  expect tab.texts(css(".tag small")) == ["Put something back first"]
}

// ## The keyboard

// The picture has the focus, and Bare is paused in it.
fn open_for_keys() -> BrowserTab {
  tab = open_kitchen()
  tab.set_gpu_drawing(false)
  for button in ["Pause", "Bare"] { tab.click(button) }
  tab.focus(css("canvas"))
  tab
}

test "the keyboard alone puts soup on a shelf" {
  set_time_limit(20m)
  tab = open_for_keys()
  steer(tab, 32, -15)
  tab.press("space")
  steer(tab, -62, 9)
  tab.press("space")
  steer(tab, 0, -8)
  expect tab.count(css(".tag")) == 0
  steer(tab, 0, 10)
  expect tab.texts(css(".tag > *")) == ["Soup, 70.0°", "Never been warm"]
}

test "the keyboard does all else that a pointer does, and is interrupted when the focus leaves" {
  set_time_limit(20m)
  tab = open_for_keys()

  // The sensor goes from its usual place to the top shelf.
  steer(tab, -15, 6)
  tab.press("enter")
  steer(tab, -20, -30)
  tab.press("enter")
  steer(tab, 1, 0)
  expect tab.texts(css(".tag strong")) == ["Sensor, 4.0°"]

  // The milk is carried to the rack, and is still held there when the focus moves on.
  steer(tab, 2, 32)
  expect tab.texts(css(".tag strong")) == ["Milk, 4.0°"]
  tab.press("space")
  steer(tab, 72, -40)
  tab.press("tab")
  wait(200ms)
  tab.focus(css("canvas"))
  steer(tab, -72, 40)
  expect is_marked(tab, "Bare") and tab.texts(css(".tag strong")) == ["Milk, 4.0°"]

  // Letting go of it there throws it away.
  tab.press("space")
  steer(tab, 72, -40)
  tab.press("space")
  steer(tab, -72, 40)
  expect tab.count(css(".tag")) == 0

  // The door is pulled half its span, which is 30 degrees.
  steer(tab, 20, -28)
  tab.press("space")
  steer(tab, 11, 0)
  tab.press("space")
  wait(1s)
  look(tab)
  expect color(tab, 59.2, 20).g > 180 and color(tab, 48.2, 20).g < 160

  steer(tab, 9, 24)
  still = colors_across(tab, 44)
  tab.press("space")
  steer(tab, 10, 0)
  expect colors_across(tab, 44).sum(seen => seen.r) > still.sum(seen => seen.r) + 20
}

// ## A finger's tap and its drag

// Puts a finger down on a spot, takes it to each of these offsets in pixels, and lifts it.
fn slip(tab: BrowserTab, spot: Spot, offsets: [(F64, F64)], pause: Duration = 100ms) {
  (x, y) = pixel_of(tab, spot)
  tab.finger_down(css("canvas"), x, y)
  for (across, down) in offsets {
    tab.finger_move(css("canvas"), x + across, y + down)
    if pause > 0ms { wait(pause) }
  }

  tab.finger_up()
  wait(200ms)
}

const on_pizzas_end = Spot { x: 31, y: 51 }
const on_weekly_milk = Spot { x: 38, y: 48 }

test "a tap that slips by a few pixels opens the door, and leaves the pizza be" {
  set_time_limit(20m)
  (tab, pixels) = (open_paused(:weekly, on: :screen(390, 844)), each(3.0, 8.0))
  slip(tab, on_door, [(0.0, pixels)])
  expect tab.is_visible("Shut the door")
  slip(tab, on_pizzas_end, [(pixels, 0.0)])
  expect is_marked(tab, "Weekly shop")
}

test "a finger that has gone far is still dragging when it comes back" {
  set_time_limit(20m)
  tab = open_paused(:weekly, on: :screen(390, 844))
  slip(tab, on_weekly_milk, [(-30.0, 0.0), (-6.0, 0.0)])
  expect [33, 34, 38, 39].map(x => names_at(tab, Spot { x, y: 46 }).size) == [0, 1, 1, 0]
  expect names_at(tab, Spot { x: 34, y: 52 }) == ["Milk, 4.0°"]
}

// Offsets of this many pixels, in five directions.
fn all_around(pixels: F64) -> List<(F64, F64)> {
  [(1.0, 0.0), (0.6, 0.8), (-0.8, 0.6), (-0.6, -0.8), (0.0, -1.0)].map(
    ((across, down)) => (across * pixels, down * pixels)
  )
}

test "on any screen, a finger that stays within 10 pixels taps whatever it came down on" {
  set_time_limit(20m)
  (width, height) = each((320, 700), (844, 390), (2600, 1700))
  tab = open_paused(:weekly, on: :screen(width, height))
  for offset in all_around(9.8) {
    for (spot, label) in [
      (on_pizzas_end, "Pizza, 4.0°"),
      (Spot { x: 18, y: 45 }, "Jam, 4.0°"),
      (plan.usual_sensor, "Sensor, 4.0°"),
      (Spot { x: 114, y: 36 }, "Eggs, 4.0°"),
    ] {
      slip(tab, spot, [offset])
      expect tab.texts(css(".tag strong")) == [label] and is_marked(tab, "Weekly shop")
    }

    was_open = tab.is_visible("Shut the door")
    slip(tab, on_door, [offset])
    expect tab.is_visible("Shut the door") != was_open
  }

  // The sensor hasn't moved, and no eggs have fallen from the rack.
  expect names_at(tab, Spot { x: 46, y: 47 }) == ["Sensor, 4.0°"]
  expect names_at(tab, Spot { x: 44, y: 45 }) == ["Sensor, 4.0°"]
  expect [55, 79].flat_map(y => names_at(tab, Spot { x: 111, y })) == []
}

test "on any screen, a finger that has gone past 10 pixels is no tap, however soon it's back" {
  set_time_limit(20m)
  (width, height) = each((320, 700), (2600, 1700))
  tab = open_paused(:weekly, on: :screen(width, height))
  for offset in all_around(10.2) {
    for pause in [100ms, 0ms] {
      slip(tab, on_door, [offset, (0.0, 0.0)], pause: pause)
      expect tab.is_visible("Open the door")
    }
  }
}

test "a mouse needs no 10 pixels to drag, even after a finger's tap" {
  set_time_limit(20m)
  tab = open_paused(:weekly, on: :screen(390, 844))
  slip(tab, on_weekly_milk, [])
  point_at(tab, on_weekly_milk)
  tab.pointer_down()
  point_at(tab, Spot { x: 37, y: 48 })
  tab.pointer_up()
  expect names_at(tab, Spot { x: 35, y: 48 }) == ["Milk, 4.0°"]
}

// ## Interruptions

fn cancel_touch(tab: BrowserTab) {
  tab.cancel_touch()
  wait(200ms)
}

test "an interrupted touch on the door leaves it shut" {
  set_time_limit(20m)
  tab = open_paused(:bare)
  touch(tab, [on_door])
  cancel_touch(tab)
  expect tab.is_visible("Open the door")

  touch(tab, [on_door])
  tab.finger_up()
  wait(200ms)
  expect tab.is_visible("Shut the door")
}

test "an interrupted touch puts the milk back on its shelf, and soup back on the rack" {
  set_time_limit(20m)
  tab = open_paused(:bare)
  touch(tab, [on_milk, over_rack])
  expect not is_marked(tab, "Bare")
  cancel_touch(tab)
  expect is_marked(tab, "Bare") and names_at(tab, on_milk) == ["Milk, 4.0°"]

  touch(tab, [on_rack_soup, over_shelf])
  expect tab.texts(css(".tag strong")) == ["Soup, 70.0°"]
  cancel_touch(tab)
  expect is_marked(tab, "Bare") and names_at(tab, over_shelf) == []
}

// The ways that a gesture can end without being let go of.
type Interruption = touch_cancelled | focus_lost | pointer_takes_over

// Takes hold at one spot, moves to another, and is interrupted there.
fn interrupt(tab: BrowserTab, from: Spot, to: Spot, interruption: Interruption) {
  if interruption is :touch_cancelled {
    touch(tab, [from, to])
    cancel_touch(tab)
    return
  }

  tab.focus(css("canvas"))
  steer(tab, from.x - 60, from.y - 40)
  tab.press("space")
  steer(tab, to.x - from.x, to.y - from.y)
  if interruption is :focus_lost {
    tab.press("tab")
  } else {
    point(tab, 80, 10)
    tab.pointer_down()
    tab.pointer_up()
  }

  tab.focus(css("canvas"))
  steer(tab, 60 - to.x, 40 - to.y)
}

test "however and wherever it's interrupted, a gesture taps nothing, and loses and adds no food" {
  set_time_limit(20m)
  (tab, interruption) = (open_paused(:bare), each(Interruption.all))
  over_floor = Spot { x: 70, y: 77 }
  for from in [on_milk, on_rack_soup] {
    for to in [from, over_rack, over_shelf, over_floor] {
      interrupt(tab, from, to, interruption)
      expect is_marked(tab, "Bare") and names_at(tab, over_floor) == []
    }
  }

  interrupt(tab, on_door, on_door, interruption)
  expect tab.is_visible("Open the door")

  // A door or a sensor that has been dragged stays where it has got to.
  interrupt(tab, plan.usual_sensor, over_shelf, interruption)
  expect names_at(tab, over_shelf) == ["Sensor, 4.0°"]
  interrupt(tab, on_door, Spot { x: 59, y: 20 }, interruption)
  expect tab.is_visible("Shut the door")
}
