// What the page's tests share. Each of the other files here has one subject.
import test_tabs { BrowserTab, TestColor, css, open_blank_tab, role, wait }
import ../rules/packings { Packing }
import ../rules/plan { Level, Spot }

// ## Opening the page

// Drawing in software is slow, so a tab has few frames. Each is six steps at 1×, and twelve at 5×.
fn load_page(tab: BrowserTab) {
  tab.set_frame_rate(10)
  tab.visit("/")
  wait(300ms)
}

// For a test that looks at the picture. The clock is running, and the door will open by itself.
pub fn open_kitchen() -> BrowserTab {
  tab = open_blank_tab()
  tab.add_gpu()
  tab.resize(1000, 600)
  load_page(tab)
  tab
}

// `no_layout` is the simulated browser, which is the quickest. The others are Chromium with a touch
// screen. `no_gpu` has a notice across the middle of the picture, and a `screen` of any size has a
// GPU that draws nothing, so that no notice is in a finger's way.
pub type Device = no_layout | no_gpu | screen(width: Int, height: Int)

// For a test that doesn't look at the picture. It's paused at a fresh start with this packing.
pub fn open_paused(packing: Packing, on: Device = :no_gpu) -> BrowserTab {
  tab = open_blank_tab()
  if on is not :no_layout { tab.add_touch_screen() }
  match on {
    :no_layout => {}
    :no_gpu => tab.resize(1000, 600)
    :screen(width, height) => {
      tab.add_gpu()
      tab.set_gpu_drawing(false)
      tab.resize(width, height)
    }
  }

  load_page(tab)
  tab.click("Pause")
  start_with(tab, packing.label())
  tab
}

pub fn reload_paused(tab: BrowserTab) {
  tab.reload()
  wait(300ms)
  tab.click("Pause")
}

// Lets the picture be drawn, which `pass_minutes` skips to save time.
pub fn look(tab: BrowserTab) {
  tab.set_gpu_drawing(true)
  wait(300ms)
}

// A second on the viewer's clock is a minute on the kitchen's.
pub fn pass_minutes(tab: BrowserTab, minutes: Int) {
  tab.set_gpu_drawing(false)
  wait(1s * minutes - 300ms)
  look(tab)
}

// ## Looking at the picture
// A place is given in the kitchen's cells. It's a Spot, or an x and a y where part of a cell
// matters.

// The canvas's pixel for a place in the kitchen.
pub fn pixel_for(tab: BrowserTab, x: F64, y: F64) -> (F64, F64) {
  bounds = tab.bounding_box(css("canvas"))
  ((x + 2) / 124 * bounds.width, (y + 2) / 84 * bounds.height)
}

// The canvas's pixel for the middle of a cell.
pub fn pixel_of(tab: BrowserTab, spot: Spot) -> (F64, F64) {
  pixel_for(tab, F64(spot.x) + 0.5, F64(spot.y) + 0.5)
}

pub fn color(tab: BrowserTab, x: F64, y: F64) -> TestColor {
  (across, down) = pixel_for(tab, x, y)
  tab.color_at(css("canvas"), across, down)
}

pub fn colors_across(tab: BrowserTab, y: F64) -> List<TestColor> {
  List.filled_by(40, k => color(tab, 62 + F64(k) / 2, y + F64(k % 5) / 2))
}

pub fn look_alike(a: [TestColor], b: [TestColor]) -> Bool {
  List
    .filled_by(a.size, k => [a[k].r - b[k].r, a[k].g - b[k].g, a[k].b - b[k].b])
    .all(gaps => gaps.all(gap => gap.abs() <= 4))
}

pub fn is_cold_mist(seen: TestColor) -> Bool { seen.b > 150 and seen.b > seen.r + 30 }
pub fn is_cheese(seen: TestColor) -> Bool { seen.r > 230 and 170 < seen.g < 215 and seen.b < 90 }
pub fn is_green(seen: TestColor) -> Bool { seen.g > 140 and seen.g > max(seen.r, seen.b) + 15 }
fn is_fur(seen: TestColor) -> Bool { seen.r > 180 and seen.r > seen.g + 40 and seen.g > seen.b }

pub type Perch = bed | stool

// Each place where the cat is drawn.
pub fn cat_perches(tab: BrowserTab) -> List<Perch> {
  Perch.all.filter(
    perch => is_fur(if perch is :bed { color(tab, 104, 75.5) } else { color(tab, 81.6, 54.2) })
  )
}

// ## The mouse, a finger and the keyboard

// These keep clear of the notice across the middle of a page that has no GPU.
pub const on_door = Spot { x: 48, y: 20 }
pub const on_milk = Spot { x: 28, y: 48 }
pub const on_rack_soup = Spot { x: 92, y: 25 }
pub const over_rack = Spot { x: 100, y: 8 }
pub const over_shelf = Spot { x: 25, y: 20 }

// Moves the mouse to a place in the kitchen.
pub fn point(tab: BrowserTab, x: F64, y: F64) {
  (across, down) = pixel_for(tab, x, y)
  tab.point_at(css("canvas"), across, down)
}

pub fn point_at(tab: BrowserTab, spot: Spot) {
  (across, down) = pixel_of(tab, spot)
  tab.point_at(css("canvas"), across, down)
}

// The name of whatever is at a spot, if anything is.
pub fn names_at(tab: BrowserTab, spot: Spot) -> List<Text> {
  point_at(tab, spot)
  wait(200ms)
  tab.texts(css(".tag strong"))
}

// Puts a finger down on the first spot, and drags it through the rest.
pub fn touch(tab: BrowserTab, path: [Spot]) {
  for k, spot in path {
    (x, y) = pixel_of(tab, spot)
    if k == 0 { tab.finger_down(css("canvas"), x, y) } else { tab.finger_move(css("canvas"), x, y) }
    wait(200ms)
  }
}

// Drags a finger from one spot to another, and lifts it.
pub fn drag(tab: BrowserTab, from: Spot, to: Spot) {
  touch(tab, [from, to])
  tab.finger_up()
  wait(200ms)
}

// Moves the keyboard's ring by this many cells. It starts at 60, 40.
pub fn steer(tab: BrowserTab, across: Int, down: Int) {
  for (cells, back, forth) in [(across, "left", "right"), (down, "up", "down")] {
    key = if cells < 0 { back } else { forth }
    for _ in 0..cells.abs() / 5 { tab.press("shift+{key}") }
    for _ in 0..cells.abs() % 5 { tab.press(key) }
  }

  wait(200ms)
}

// ## The controls and the instruments

pub fn start_with(tab: BrowserTab, name: Str) {
  tab.click(role(:button, name))
  wait(200ms)
}

// A packing is only marked while each of its foods is in its very place, and there are no others.
pub fn is_marked(tab: BrowserTab, name: Str) -> Bool {
  tab.attribute(role(:button, name), "aria-pressed") == "true"
}

// Gives the reason if it's refused.
pub fn keep_as(tab: BrowserTab, name: Str) -> Text? {
  tab.click("Keep this packing")
  tab.type("Name", name)
  tab.press("enter")
  reason = tab.texts(css("dialog [role=alert]")).first().map(it => Text(it))
  if reason is not none { tab.click("Cancel") }
  wait(200ms)
  reason
}

pub fn delete(tab: BrowserTab, name: Str) {
  tab.click("Delete {name}")
  tab.click("Delete")
  wait(200ms)
}

// It takes both lettuces off Crammed's top shelf.
pub fn keep_no_salad() -> BrowserTab {
  tab = open_paused(:crammed)
  for _ in 0..2 { drag(tab, Spot { x: 42, y: 20 }, over_rack) }
  expect keep_as(tab, " No salad ") is none
  tab
}

// The times are in seconds.
pub fn set_side(
  tab: BrowserTab,
  party: Str,
  packing: Str,
  openings: Int,
  open: Int,
  shut: Int = 0,
) {
  tab.type("Packing for {party}", packing)
  tab.type("Openings for {party}", "{openings}")
  for (label, seconds) in [("Each open", open), ("Shut between", shut)] {
    if seconds == 0 { continue }
    tab.type("{label} for {party}, minutes", "{seconds / 60}")
    tab.type("{label} for {party}, seconds", "{seconds % 60}")
  }
}

pub fn set_room(tab: BrowserTab, room_setting: Int) {
  tab.type("Room", "{room_setting}")
  wait(200ms)
}

// Each is written as "x,y".
pub fn chart_points(tab: BrowserTab, level: Level) -> List<Text> {
  line = tab.attribute(css("polyline.level-{level.name}"), "points") else panic("there's no line")
  line.split(' ').list().map(it => Text(it))
}
