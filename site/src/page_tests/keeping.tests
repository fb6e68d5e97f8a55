// Keeping a packing of one's own, and what the browser stores.
import test_tabs { BrowserTab, css, wait }
import ../rules/plan { Spot }
import ./helpers {
  delete, drag, is_marked, keep_as, keep_no_salad, names_at, on_milk, on_rack_soup, open_paused,
  over_rack, over_shelf, reload_paused, start_with,
}

with test_tabs

const ready_names: List<Text> = ["Bare", "Weekly shop", "Bottles", "Crammed"]

fn starts(tab: BrowserTab) -> List<Text> {
  tab.texts(css("[aria-label='Start again with'] [aria-pressed]"))
}

// ## Keeping and deleting

test "a kept packing survives a reload, and is gone for good once it's deleted" {
  set_time_limit(20m)
  tab = keep_no_salad()
  expect is_marked(tab, "No salad") and not is_marked(tab, "Crammed")
  reload_paused(tab)
  expect starts(tab) == ready_names + ["No salad"] and tab.count(css(".notice")) == 0
  start_with(tab, "No salad")
  expect is_marked(tab, "No salad") and names_at(tab, Spot { x: 42, y: 20 }) == []
  expect names_at(tab, Spot { x: 19, y: 20 }) == ["Water, 4.0°"]

  tab.click("Delete No salad")
  tab.click("Cancel")
  expect starts(tab) == ready_names + ["No salad"]
  delete(tab, "No salad")
  expect starts(tab) == ready_names and tab.is_focused("Keep this packing")
  reload_paused(tab)
  expect starts(tab) == ready_names and tab.count(css(".notice")) == 0
}

test "each packing that can't be kept is told why" {
  set_time_limit(20m)
  tab = keep_no_salad()
  expect keep_as(tab, "Other") == "This arrangement already has a name: “No salad”."
  start_with(tab, "Bottles")
  expect keep_as(tab, "Mine") == "This arrangement already has a name: “Bottles”."

  drag(tab, Spot { x: 23, y: 18 }, over_rack)
  expect keep_as(tab, "no SALAD") == "There's already a packing called “No salad”."
  expect keep_as(tab, "bare") == "There's already a packing called “Bare”."
  expect keep_as(tab, " ") == "Give it a name."
  expect keep_as(tab, "x".repeat(21)) == "A name can have at most 20 characters."

  for k, (x, y) in [(30, 18), (37, 18), (23, 63), (30, 63), (37, 63)] {
    expect keep_as(tab, "Fewer {k}") is none
    drag(tab, Spot { x, y }, over_rack)
  }

  expect keep_as(tab, "Seventh") == "You can keep 6 packings. Delete one first."
  expect starts(tab).size == 10
}

test "a packing may be called what the table calls one with no name" {
  set_time_limit(20m)
  tab = open_paused(:bare)
  drag(tab, on_milk, over_rack)
  expect keep_as(tab, "Your own") is none and starts(tab) == ready_names + ["Your own"]
}

test "kept soup starts again at the dial's temperature, and milk on the table isn't kept" {
  set_time_limit(20m)
  tab = open_paused(:bare)
  on_table = Spot { x: 100, y: 50 }
  drag(tab, on_rack_soup, over_shelf)
  drag(tab, on_milk, on_table)
  expect names_at(tab, over_shelf) == ["Soup, 70.0°"] and names_at(tab, on_table) == ["Milk, 4.0°"]
  expect keep_as(tab, "Soup") is none

  tab.type("Thermostat", "6")
  start_with(tab, "Soup")
  expect names_at(tab, over_shelf) == ["Soup, 6.0°"]
  expect names_at(tab, on_table) == [] and names_at(tab, on_milk) == []
}

// ## Storage and other tabs

test "a stored packing whose foods overlap is left out with a notice, and so is nonsense" {
  set_time_limit(20m)
  tab = keep_no_salad()
  start_with(tab, "Bare")
  drag(tab, on_milk, over_rack)
  expect keep_as(tab, "Cheeses") is none

  // The water on No salad's top shelf is pushed into the leftovers.
  stored = tab.stored(:local, "packings") else panic("nothing was stored")
  tab.store(:local, "packings", stored.replace(`"water","left":18,`, `"water","left":20,`))
  reload_paused(tab)
  notice = "Left out 1 kept packing that came back damaged or impossible."
  expect starts(tab) == ready_names + ["Cheeses"] and tab.texts(css(".notice span")) == [notice]
  start_with(tab, "Cheeses")
  expect names_at(tab, Spot { x: 36, y: 20 }) == ["Cheese, 4.0°"] and names_at(tab, on_milk) == []

  tab.click("Dismiss")
  reload_paused(tab)
  expect starts(tab) == ready_names + ["Cheeses"] and tab.count(css(".notice")) == 0

  tab.store(:local, "packings", "%$ nonsense ]")
  reload_paused(tab)
  expect starts(tab) == ready_names and tab.texts(css(".notice span")) == [notice]
}

test "if the browser won't save, the page says so, and has the packing until a reload" {
  set_time_limit(20m)
  tab = open_paused(:bare)
  tab.set_storage_full(true)
  drag(tab, on_milk, over_rack)
  expect keep_as(tab, "Cheeses") is none and starts(tab) == ready_names + ["Cheeses"]
  expect tab.has_text(css(".notice"), "This browser won't save your packings")

  // The next save that works has both.
  tab.set_storage_full(false)
  drag(tab, Spot { x: 36, y: 20 }, over_rack)
  expect keep_as(tab, "Cheese") is none and tab.count(css(".notice")) == 0
  reload_paused(tab)
  expect starts(tab) == ready_names + ["Cheeses", "Cheese"]
}

test "two tabs that are both naming a packing lose neither, and can't share a name" {
  set_time_limit(20m)
  (first, second) = (open_paused(:bare), open_paused(:bottles))
  drag(first, on_milk, over_rack)
  drag(second, Spot { x: 23, y: 18 }, over_rack)
  for tab in [first, second] {
    tab.click("Keep this packing")
    tab.type("Name", "Mine")
  }

  for tab in [first, second] { tab.click("Keep") }
  expect second.is_visible("There's already a packing called “Mine”.")
  second.type("Name", "Yours")
  second.click("Keep")
  wait(200ms)
  for tab in [first, second] { expect starts(tab) == ready_names + ["Mine", "Yours"] }
}

test "a side whose packing is deleted in another tab goes back to Weekly shop" {
  set_time_limit(20m)
  (first, second) = (open_paused(:bare), open_paused(:bare))
  drag(first, on_milk, over_rack)
  expect keep_as(first, "Cheeses") is none
  second.type("Packing for A", "Cheeses")
  expect second.value("Packing for A") == "Cheeses"
  delete(first, "Cheeses")
  expect second.value("Packing for A") == "Weekly shop" and starts(second) == ready_names
}
