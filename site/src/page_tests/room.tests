// The Room slider, and what follows it.
import test_tabs { BrowserTab, TestColor, css, wait }
import ../rules/packings { Packing }
import ../rules/plan { Level, Spot }
import ./helpers {
  cat_perches, chart_points, color, drag, is_cold_mist, look, look_alike, names_at, on_rack_soup,
  open_kitchen, open_paused, pass_minutes, reload_paused, set_room, steer,
}

with test_tabs

// ## The slider

test "the arrows move the room's slider by a degree from 15 to 30, and a reload puts it back" {
  set_time_limit(20m)
  tab = open_paused(:bare)
  tab.focus("Room")
  for (key, presses, room_setting) in [
    ("right", 1, 22), ("up", 3, 25), ("right", 9, 30), ("left", 1, 29), ("down", 20, 15),
  ] {
    for _ in 0..presses { tab.press(key) }
    wait(200ms)
    expect tab.is_visible("Room, {room_setting}°C") and tab.value("Room") == "{room_setting}"
  }

  reload_paused(tab)
  expect tab.is_visible("Room, 21°C") and tab.value("Room") == "21"
}

test "moving the room's slider while paused leaves every shelf and food as it was" {
  set_time_limit(20m)
  tab = open_paused(:weekly)
  set_room(tab, 30)
  expect tab.is_visible("Room, 30°C") and tab.texts(css(".shelf")) == List.filled(4, "4.0°")
  tab.focus(css("canvas"))
  var ring = Spot { x: 60, y: 40 }
  for item in Packing.weekly.contents() {
    steer(tab, item.space.left - ring.x, item.space.top - ring.y)
    ring = Spot { x: item.space.left, y: item.space.top }
    expect tab.texts(css(".tag strong")) == ["{item.kind.label}, 4.0°"]
  }
}

test "starting again keeps the room's warmth, and the same opening costs more in a warmer room" {
  set_time_limit(20m)
  (room_setting, recovery, used) = each(
    (21, "13 min 22 s", "30.5 Wh"),
    (30, "23 min 20 s", "47.0 Wh"),
    (15, "8 min 31 s", "25.4 Wh"),
  )

  tab = open_paused(:bare)
  expect tab.is_visible("Room, 21°C")
  if room_setting != 21 { set_room(tab, room_setting) }
  for button in ["Weekly shop", "Open for 10 min", "5×"] { tab.click(button) }
  wait(20s)
  expect tab.is_visible("Room, {room_setting}°C") and tab.value("Room") == "{room_setting}"
  expect tab.texts(css(".openings td")) == ["Weekly shop", "10 min", "Top", recovery, used]
  expect tab.has_text(css("aside"), "each depends on the dial, the room, the motor's cycle and")
}

test "the rack's water follows the room's slider, and one that has left the rack doesn't" {
  set_time_limit(20m)
  tab = open_paused(:bare)
  set_room(tab, 28)
  on_rack = [96, 101, 107, 89].map(x => Spot { x, y: 15 }) + [on_rack_soup]
  expect on_rack.flat_map(spot => names_at(tab, spot))
    == ["Water, 28.0°", "Pickles, 28.0°", "Jam, 28.0°", "Milk, 4.0°", "Soup, 70.0°"]

  on_table = Spot { x: 100, y: 53 }
  drag(tab, on_rack[0], on_table)
  set_room(tab, 15)
  expect names_at(tab, on_table) == ["Water, 28.0°"]
    and names_at(tab, on_rack[0]) == ["Water, 15.0°"]
}

// ## The mist, the cat and the chart

// It keeps to the left of the cat, and clear of the fridge's own walls.
fn room_picture(tab: BrowserTab) -> List<TestColor> {
  look(tab)
  List.filled_by(32, k => color(tab, 57.3 + F64(k % 4) * 6.4, 1.3 + F64(k / 4) * 11))
}

test "a cold or a hot room is as clear as the usual one, until the fridge's air chases the cat" {
  set_time_limit(30m)
  tab = open_kitchen()
  for button in ["Pause", "Weekly shop"] { tab.click(button) }
  usual = room_picture(tab)
  set_room(tab, each(15, 30))
  expect look_alike(room_picture(tab), usual) and cat_perches(tab) == [:bed]
  tab.click("Weekly shop")
  expect look_alike(room_picture(tab), usual) and cat_perches(tab) == [:bed]

  for button in ["Open for 10 min", "1×"] { tab.click(button) }
  pass_minutes(tab, 7)
  expect is_cold_mist(color(tab, 62, 78)) and is_cold_mist(color(tab, 72, 78))
  pass_minutes(tab, 3)
  expect cat_perches(tab) == [:stool]

  // At this frame rate, that's two hours.
  tab.click("5×")
  pass_minutes(tab, 60)
  expect cat_perches(tab) == [:bed] and not is_cold_mist(color(tab, 72, 78))
}

// Nothing behind these places changes with the time of day.
fn wall_colors(tab: BrowserTab) -> List<TestColor> {
  look(tab)
  [(57.3, 10.3), (82.3, 20.3), (70.3, 44.3), (70.3, 55.3)].map(((x, y)) => color(tab, x, y))
}

test "the house's air shows as mist while it comes in, and the room is clear once it has settled" {
  set_time_limit(30m)
  tab = open_kitchen()
  tab.click("Weekly shop")
  clear = wall_colors(tab)
  set_room(tab, each(15, 30))
  tab.click("5×")
  pass_minutes(tab, 5)
  expect not look_alike(wall_colors(tab), clear)
  pass_minutes(tab, 85)
  expect look_alike(wall_colors(tab), clear)
}

// The highest point of any shelf's line. The chart's top is at 4.
fn chart_peak(tab: BrowserTab) -> F64 {
  points = Level.all.flat_map(level => chart_points(tab, level))
  heights = points.filter_map(it => it.cut(',').1?.to_float())
  heights.min() else panic("there are no points")
}

test "the chart has space for shelves in a hot room, and keeps it until the kitchen starts afresh" {
  set_time_limit(20m)
  tab = open_paused(:bare)
  expect tab.texts(css(".chart text")) == ["0°", "10°", "20°"]
  set_room(tab, 30)
  expect tab.texts(css(".chart text")).last() == "30°"
  for button in ["Bare", "Open the door", "5×"] { tab.click(button) }
  for _ in 0..2 {
    wait(29s)
    expect 12 < chart_peak(tab) < 25
  }

  // The hot hour is still on the chart after the slider has come down.
  set_room(tab, 15)
  wait(5s)
  expect 12 < chart_peak(tab) < 25 and tab.texts(css(".chart text")) == ["0°", "10°", "20°", "30°"]
  tab.click("Bare")
  wait(1s)
  expect tab.texts(css(".chart text")) == ["0°", "10°", "20°"]
}
