// What's drawn: the fridge, the air, the food and its labels, the cat and the heat view.
import test_tabs { BrowserTab, TestColor, css, open_tab, wait }
import ../rules/packings { Packing }
import ../rules/plan { Level, Rect }
import ./helpers {
  cat_perches, color, colors_across, is_cheese, is_cold_mist, is_green, look, look_alike,
  open_kitchen, pass_minutes, pixel_for, point,
}

with test_tabs

// ## The fridge

fn is_foam(seen: TestColor) -> Bool { (seen.r, seen.g, seen.b) == (0xf2, 0xdf, 0xae) }

test "the fridge and the table are drawn, and the door swings" {
  set_time_limit(20m)
  tab = open_kitchen()
  expect is_foam(color(tab, 9.7, 30)) and is_foam(color(tab, 48.2, 20))
  wood = color(tab, 100, 57)
  expect wood.r > wood.g > wood.b and wood.r > 160

  tab.click("Open the door")
  pass_minutes(tab, 1)
  expect is_foam(color(tab, 70.2, 20)) and not is_foam(color(tab, 48.2, 20))
}

test "the cooling coil is covered while the door is open, and uncovered when it shuts" {
  set_time_limit(20m)
  tab = open_kitchen()
  tab.click("Open the door")
  look(tab)
  expect is_foam(color(tab, 15.3, 47))
  tab.click("Shut the door")
  look(tab)
  expect not is_foam(color(tab, 15.3, 47))
}

fn is_lit(seen: TestColor) -> Bool { (seen.r, seen.g, seen.b) == (0xff, 0xb0, 0x40) }

test "once the sensor is warm, the lamps light, one coil frosts and the other glows" {
  set_time_limit(20m)
  tab = open_kitchen()
  expect not is_lit(color(tab, 45.5, 46.5)) and not is_lit(color(tab, 23.5, 75))
  expect color(tab, 13.5, 51.5).r < 150 and color(tab, 4.5, 51.5).r < 150

  tab.click("Open the door")
  pass_minutes(tab, 9)
  expect is_lit(color(tab, 45.5, 46.5)) and is_lit(color(tab, 23.5, 75))
  expect color(tab, 13.5, 51.5).r > 160 and color(tab, 4.5, 51.5).r > 180

  // The beads of heat move, so this looks along a stretch of the pipe that always has one.
  expect List.filled_by(8, k => color(tab, 6 + F64(k) * 0.4, 76.4)).any(is_lit)
}

test "the controls repack the fridge, turn the dial and pause the air" {
  set_time_limit(20m)
  tab = open_kitchen()
  tab.click("Bottles")
  tab.type("Thermostat", "1")
  pass_minutes(tab, 1)
  expect not is_cheese(color(tab, 39, 21)) and color(tab, 24, 21.5).b > 200
  expect tab.is_visible("Thermostat, 1°C") and is_lit(color(tab, 23.5, 75))

  tab.click("Pause")
  tab.click("Open for 10 min")
  pass_minutes(tab, 4)
  expect not is_cold_mist(color(tab, 62, 78))
  tab.click("5×")
  pass_minutes(tab, 2)
  expect is_cold_mist(color(tab, 62, 78))
}

// ## The air and the cat

fn is_warm_mist(seen: TestColor) -> Bool { seen.r > 140 and seen.r > seen.b + 30 }

test "cold air shows blue as it crosses the floor, and warm air orange as it comes in above" {
  set_time_limit(20m)
  tab = open_kitchen()
  expect is_cold_mist(color(tab, 30, 11)) and not is_cold_mist(color(tab, 72, 78))

  tab.click("Open the door")
  pass_minutes(tab, 5)
  expect is_warm_mist(color(tab, 30, 11)) and is_cold_mist(color(tab, 62, 78))
  pass_minutes(tab, 1)
  expect is_warm_mist(color(tab, 30, 11)) and is_cold_mist(color(tab, 72, 78))
  expect not is_cold_mist(color(tab, 82, 44)) and not is_warm_mist(color(tab, 82, 44))
}

// The room's own air has no mist, so only the motes can change how it looks.
test "motes show where the air has been stirred" {
  set_time_limit(20m)
  tab = open_kitchen()
  still = colors_across(tab, 44)
  point(tab, 58, 44)
  tab.pointer_down()
  for x in 60..80 by 4 {
    point(tab, F64(x), 44)
    wait(100ms)
  }

  stirred = colors_across(tab, 44)
  expect stirred.sum(seen => seen.r) > still.sum(seen => seen.r) + 20
}

test "a new packing that's chosen while paused has none of the last one's cold air" {
  set_time_limit(20m)
  tab = open_kitchen()
  tab.click("Open the door")
  pass_minutes(tab, 5)
  tab.click("Pause")
  spilled = color(tab, 62, 78)
  tab.click("Crammed")
  look(tab)
  expect is_cold_mist(spilled) and color(tab, 62, 78).b < 90
}

test "the cat leaves her cushion for the stool when the cold reaches her" {
  set_time_limit(20m)
  tab = open_kitchen()
  expect cat_perches(tab) == [:bed]
  pass_minutes(tab, 10)
  expect cat_perches(tab) == [:stool]
}

// ## The food and the labels

test "food stands on the shelves, in green halos while it's fresh" {
  set_time_limit(20m)
  tab = open_kitchen()
  expect is_cheese(color(tab, 39, 21)) and is_green(color(tab, 38, 64.5))
  expect is_green(color(tab, 41.75, 20.2)) and not is_green(color(tab, 45, 20.2))
}

fn is_under_a_label(tab: BrowserTab, space: Rect) -> Bool {
  canvas = tab.bounding_box(css("canvas"))
  (left, top) = pixel_for(tab, F64(space.left), F64(space.top))
  (right, bottom) = pixel_for(tab, F64(space.right), F64(space.bottom))
  Level.all.any(level => {
    label = tab.bounding_box(css(".shelf.level-{level.name}"))
    (x, y) = (label.x - canvas.x, label.y - canvas.y)
    x < right and left < x + label.width and y < bottom and top < y + label.height
  })
}

test "in a crammed fridge, the hemmed-in eggs show their halo, and no label covers a food" {
  set_time_limit(20m)
  tab = open_kitchen()
  tab.click("Crammed")
  for lens in ["Kitchen", "Heat"] {
    tab.click(lens)
    look(tab)
    for (x, y) in [(30.0, 21.8), (38.5, 21.8), (33.4, 19.0), (33.4, 22.5)] {
      expect [0.1, 0.25, 0.4].any(step => is_green(color(tab, x + step, y + step)))
    }

    expect not Packing.crammed.contents().any(item => is_under_a_label(tab, item.space))
  }
}

test "on any screen, the labels keep off wherever food can stand, and give way to one that's held" {
  set_time_limit(20m)
  tab = open_kitchen()
  tab.click("Open the door")
  pass_minutes(tab, 5)
  tab.set_gpu_drawing(false)
  for (width, height) in [(320, 700), (1900, 1100), (1000, 600)] {
    tab.resize(width, height)
    expect not is_under_a_label(tab, plan.rect(17, 0, 103, 80))
    expect not is_under_a_label(tab, plan.rect(0, 0, 120, 6))
    expect tab.bounding_box(css(".shelf.level-top")).x >= 0
  }

  point(tab, 112, 27)
  tab.pointer_down()
  point(tab, 14, 26)
  wait(200ms)
  expect tab.count(css(".shelf")) == 3 and tab.count(css(".shelf.level-upper")) == 0
  tab.pointer_up()
  wait(200ms)
  expect tab.count(css(".shelf")) == 4
}

// ## The heat view

test "the heat camera shows hot soup's cells cooling from the outside in" {
  set_time_limit(20m)
  tab = open_kitchen()
  tab.click("Heat")
  point(tab, 92, 25)
  tab.pointer_down()
  point(tab, 100, 50)
  tab.pointer_up()
  pass_minutes(tab, 7)
  (middle, corner) = (color(tab, 100.5, 52.5), color(tab, 96.72, 49.72))
  expect middle.r > 240 and middle.b > 200 and corner.r > 240 and corner.b < 150

  (room, fridge) = (color(tab, 60, 50), color(tab, 30, 28))
  expect room.g < 40 and room.r > room.g and fridge.b > 200 and fridge.g > fridge.r
  expect tab.is_visible("Colors show temperature")
}

// It keeps to the left of the cat, who goes on breathing while the kitchen is paused.
fn heat_picture(tab: BrowserTab) -> List<TestColor> {
  look(tab)
  List.filled_by(96, k => color(tab, 2.3 + F64(k % 12) * 6.4, 8.3 + F64(k / 12) * 10))
}

test "while paused, the heat view shows the kitchen as it is, whatever was there before" {
  set_time_limit(20m)
  tab = open_kitchen()
  for button in ["Heat", "Pause", "Bottles"] { tab.click(button) }
  fresh = heat_picture(tab)

  // Hot soup stands in two places on the floor, and then goes back to the rack.
  point(tab, 92, 25)
  for (x, y) in [(55.0, 77.0), (66.0, 77.0), (92.0, 25.0)] {
    tab.pointer_down()
    point(tab, x, y)
    tab.pointer_up()
    look(tab)
  }

  expect look_alike(heat_picture(tab), fresh)

  for button in ["Open the door", "1×"] { tab.click(button) }
  pass_minutes(tab, 5)
  tab.click("Pause")
  expect not look_alike(heat_picture(tab), fresh)
  tab.click("Bottles")
  wait(1s)
  expect look_alike(heat_picture(tab), fresh)
}

// ## Without a GPU

test "the kitchen is just as it was after the GPU is lost and found" {
  set_time_limit(20m)
  tab = open_kitchen()
  tab.click("Bare")
  tab.lose_gpu(missing_for: 1s)
  pass_minutes(tab, 4)
  expect is_cheese(color(tab, 37, 66)) and is_cold_mist(color(tab, 30, 30))
}

test "a browser without a GPU is told what it lacks" {
  tab = open_tab("/")
  expect tab.is_visible("This page needs a browser that has WebGPU.")
}
