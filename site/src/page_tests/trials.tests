// Settling the argument: the two sides, their trial and its verdict.
import test_tabs { BrowserTab, css, wait }
import ../rules/foods { Kind }
import ../rules/packings { Contents, Packed, Packing }
import ../rules/plan { Spot }
import ../saving
import ./helpers {
  chart_points, delete, drag, is_marked, keep_as, keep_no_salad, on_milk, on_rack_soup, open_paused,
  over_rack, point_at, reload_paused, set_room, set_side,
}

with test_tabs

fn wait_for_trial(tab: BrowserTab) {
  expect tab.is_visible("Stop")
  wait(1s)
  expect tab.is_visible("Run")
}

pub fn run_trial(tab: BrowserTab) {
  tab.click("Run")
  wait_for_trial(tab)
}

fn results(tab: BrowserTab, party: Str) -> List<Text> {
  tab.texts(css(".figures td:nth-child({if party == "A" { 2 } else { 3 }})"))
}

pub fn verdicts(tab: BrowserTab) -> List<Text> { tab.texts(css(".verdict")) }
pub fn standing_out(tab: BrowserTab) -> List<Text> { tab.texts(css(".figures strong")) }

const no_results: List<Text> = List.filled(7, "–")

fn expect_short_looks_to_win(tab: BrowserTab) {
  expect results(tab, "A")
    == ["25.2 Wh", "51.5 Wh", "56.1 Wh", "Top", "13 min 22 s", "Cheese on Top, 6.9°", "None"]
  expect results(tab, "B")
    == ["19.6 Wh", "45.9 Wh", "58.6 Wh", "Top", "13 min 0 s", "Lettuce on Bottom, 7.5°", "None"]
  expect verdicts(tab) == ["B's door cost 5.6 Wh less, and only the routine differs."]
  expect tab.count(css(".verdict.warning")) == 0
  expect standing_out(tab) == ["25.2 Wh", "19.6 Wh"]
}

// Keeps these foods and one more as a packing, under the name "One more".
fn keep_one_more(tab: BrowserTab, others: [Packed], kind: Kind, left: Int, bottom: Int) {
  added = Packed { kind, space: kind.standing(left, bottom) }
  contents = Contents.of(others + [added]) else panic("it can't stand there")
  var stored = ""
  saving.change(edit stored, it => it.keep("One more", contents))
  tab.store(:local, "packings", stored)
}

// A lone box of leftovers between the Lower shelf and the door keeps the cold air from the sensor.
pub fn keep_plug(tab: BrowserTab) { keep_one_more(tab, [], :leftovers, 39, 53) }

// ## Setting a side and watching it

fn settings_of(tab: BrowserTab, party: Str) -> List<Text> {
  [
    "Packing for X",
    "Dial for X",
    "Openings for X",
    "Each open for X, minutes",
    "Each open for X, seconds",
    "Shut between for X, minutes",
    "Shut between for X, seconds",
  ].map(label => tab.value(label.replace("X", party)))
}

test "the sides start as one long look against ten short ones, and refuse what's out of bounds" {
  set_time_limit(20m)
  tab = open_paused(:bare)
  expect settings_of(tab, "A") == ["Weekly shop", "4", "1", "10", "0", "5", "0"]
  expect settings_of(tab, "B") == ["Weekly shop", "4", "10", "1", "0", "5", "0"]
  expect tab.is_disabled("Shut between for A, minutes")

  for (openings, open, shut, reason) in [
    (2, 1800, 5, "It must end within the first hour, but would take 60 min 5 s."),
    (0, 60, 5, "There must be 1 to 20 openings."),
    (21, 60, 5, "There must be 1 to 20 openings."),
    (2, 4, 5, "Each opening must last 5 s to 30 min, in whole numbers."),
    (2, 5, 4, "The time shut between must be 5 s to 30 min, in whole numbers."),
  ] {
    set_side(tab, "B", "Bare", openings, open, shut)
    expect tab.texts(css(".party-b [role=alert]")) == [reason]
    expect tab.is_disabled("Watch B") and not tab.is_disabled("Watch A")
  }

  set_side(tab, "B", "Bare", 2, 1795, 10)
  expect tab.count(css(".party [role=alert]")) == 0 and not tab.is_disabled("Watch B")
}

test "watching a side takes its packing and its dial, and plays its routine at the chosen speed" {
  set_time_limit(20m)
  tab = open_paused(:bare)
  set_side(tab, "B", "Bottles", 2, 40, 20)
  tab.type("Dial for B", "6")
  tab.click("Watch B")
  wait(1s)
  expect is_marked(tab, "Bottles") and tab.is_visible("Thermostat, 6°C")
  expect tab.is_visible("Shut the door") and tab.is_visible("Nobody has opened the door yet.")

  tab.click("1×")
  wait(3s)
  cells = tab.texts(css(".openings td"))
  expect cells.size == 10 and cells[..2] == ["Bottles", "40 s"] and cells[5..7] == cells[..2]
  expect tab.is_visible("Open the door") and tab.is_visible("Latest openings")
  expect tab.has_text(css("aside"), "These rows aren't a fair comparison")
}

// ## Running a trial

fn kitchen_as_shown(tab: BrowserTab) -> List<Text> {
  tab.texts(css(".kitchen, aside, [aria-pressed=true]")) + chart_points(tab, :top)
}

test "a trial finds that ten short looks beat one long one, and leaves a paused kitchen be" {
  set_time_limit(30m)
  tab = open_paused(:weekly, on: :no_layout)
  for button in ["Open the door", "1×"] { tab.click(button) }
  wait(2s)
  tab.click("Pause")
  wait(200ms)
  before = kitchen_as_shown(tab)
  expect results(tab, "A") == no_results and verdicts(tab) == []
  expect tab.texts(css(".figures td:first-child")) == [
    "The door's cost",
    "Cost in all",
    "Motor used",
    "First to warm",
    "Cold again in",
    "Warmest food",
    "Longest time above 8°C",
  ]

  run_trial(tab)
  expect_short_looks_to_win(tab)
  expect kitchen_as_shown(tab) == before
}

test "a trial gives the same results while the kitchen is meddled with" {
  set_time_limit(30m)
  tab = open_paused(:weekly)
  for button in ["1×", "Run"] { tab.click(button) }
  tab.type("Thermostat", "1")
  tab.click("Open the door")
  for (from, to) in [
    (plan.usual_sensor, Spot { x: 45, y: 12 }),
    (on_rack_soup, Spot { x: 28, y: 28 }),
  ] {
    point_at(tab, from)
    tab.pointer_down()
    point_at(tab, to)
    wait(100ms)
    expect tab.texts(css(".tag strong"))[0]
      .starts_with(if from == on_rack_soup { "Soup" } else { "Sensor" })
    tab.pointer_up()
  }

  tab.click("Shut the door")
  wait_for_trial(tab)
  expect_short_looks_to_win(tab)
  expect tab.is_visible("Thermostat, 1°C") and not is_marked(tab, "Weekly shop")
}

test "a trial has the room at 21 wherever the slider is, and watching a side puts it back there" {
  set_time_limit(30m)
  tab = open_paused(:bare)
  set_room(tab, 30)
  run_trial(tab)
  expect_short_looks_to_win(tab)
  expect tab.is_visible("Room, 30°C") and tab.has_text(css("#argument"), "and the room at 21°C.")

  for button in ["Watch A", "5×"] { tab.click(button) }
  wait(17s)
  expect tab.is_visible("Room, 21°C") and tab.value("Room") == "21"
  expect tab.texts(css(".openings td"))[..4] == ["Weekly shop", "10 min", "Top", "13 min 22 s"]
}

fn progress(tab: BrowserTab) -> F64 {
  [value, most] = ["value", "max"].filter_map(
    name => tab.attribute(css("progress"), name)?.to_float()
  ) else panic("there's no progress")
  value / most
}

test "a run shows its progress, and ends at Stop or at any change to a side" {
  set_time_limit(20m)
  tab = open_paused(:weekly, on: :no_layout)
  tab.focus("Run")
  tab.press("enter")
  wait(50ms)
  early = progress(tab)
  wait(50ms)
  expect 0 < early < progress(tab) < 1
  tab.press("enter")
  expect tab.is_focused("Run") and tab.count(css("progress")) == 0

  for (label, typed) in [
    ("Packing for A", "Bare"),
    ("Dial for B", "5"),
    ("Each open for A, seconds", "1"),
    ("Shut between for B, minutes", "4"),
    ("Openings for B", "21"),
  ] {
    tab.click("Run")
    expect progress(tab) == 0
    wait(20ms)
    tab.type(label, typed)
    expect tab.is_visible("Run")
  }

  wait(2s)
  expect results(tab, "A") == no_results and results(tab, "B") == no_results
  expect tab.is_disabled("Run")
}

// ## The figures and the verdict

test "a door can cost more though its motor used less, and a peek can cost nothing" {
  set_time_limit(30m)
  tab = open_paused(:weekly, on: :no_layout)
  set_side(tab, "A", "Bottles", 1, 120)
  set_side(tab, "B", "Bottles", 1, 60)
  run_trial(tab)
  (longer, shorter) = (results(tab, "A"), results(tab, "B"))
  expect (longer[0], longer[2]) == ("5.0 Wh", "39.6 Wh")
  expect (shorter[0], shorter[2]) == ("1.5 Wh", "45.8 Wh")
  expect verdicts(tab) == ["B's door cost 3.5 Wh less, and only the routine differs."]

  before = results(tab, "A")
  set_side(tab, "B", "Crammed", 1, 15)
  expect results(tab, "A") == before and results(tab, "B") == no_results
  run_trial(tab)
  expect results(tab, "A") == before
  expect (results(tab, "B")[0], results(tab, "B")[3]) == ("0.0 Wh", "None")
}

test "two packings cost about the same, and a changed dial clears its side and earns a warning" {
  set_time_limit(30m)
  tab = open_paused(:weekly, on: :no_layout)
  set_side(tab, "B", "Bottles", 1, 600)
  run_trial(tab)
  bottles = results(tab, "B")
  expect results(tab, "A")[..2] == ["25.2 Wh", "51.5 Wh"] and bottles[..2] == ["26.5 Wh", "54.0 Wh"]
  expect verdicts(tab)
    == ["The two sides cost about the same in all, and only the packing differs."]
  expect standing_out(tab) == ["51.5 Wh", "54.0 Wh"]

  tab.type("Dial for A", "6")
  expect results(tab, "A") == no_results and results(tab, "B") == bottles and verdicts(tab) == []
  expect standing_out(tab) == []
  run_trial(tab)
  weekly = results(tab, "A")
  expect weekly[..2] == ["20.8 Wh", "44.1 Wh"] and weekly[5..] == ["Cheese on Top, 8.5°", "7 min"]
  expect results(tab, "B") == bottles
  expect tab.texts(css(".verdict.warning")) == [
    "A cost 9.9 Wh less in all, but both the packing and the dial differ, so this isn't a fair test of any one of them.",
  ]
}

test "a colder dial costs more in all, though the two doors cost about the same" {
  set_time_limit(30m)
  tab = open_paused(:weekly, on: :no_layout)
  for party in ["A", "B"] { set_side(tab, party, "Bottles", 1, 600) }
  tab.type("Dial for B", "5")
  run_trial(tab)
  expect results(tab, "A")[..2] == ["26.5 Wh", "54.0 Wh"]
  expect results(tab, "B")[..2] == ["25.2 Wh", "50.7 Wh"]
  expect verdicts(tab) == ["B cost 3.3 Wh less in all, and only the dial differs."]
}

test "a dial at 3 costs less in all than one at 1, though its food gets warmer" {
  set_time_limit(30m)
  tab = open_paused(:weekly, on: :no_layout)
  set_side(tab, "B", "Weekly shop", 1, 600)
  tab.type("Dial for A", "3")
  tab.type("Dial for B", "1")
  run_trial(tab)
  expect results(tab, "A")
    == ["28.2 Wh", "54.6 Wh", "59.8 Wh", "Top", "14 min 17 s", "Cheese on Top, 6.1°", "None"]
  expect results(tab, "B")
    == ["31.0 Wh", "62.5 Wh", "63.9 Wh", "Top", "16 min 18 s", "Cheese on Top, 4.6°", "None"]
  expect verdicts(tab) == ["A cost 7.9 Wh less in all, and only the dial differs."]
  expect tab.count(css(".verdict.warning")) == 0
}

test "a food's time above 8 degrees is given to the second, even when it's over an hour" {
  set_time_limit(30m)
  tab = open_paused(:weekly, on: :no_layout)
  set_side(tab, "A", "Crammed", 1, 1800)
  set_side(tab, "B", "Crammed", 20, 90, 90)
  for party in ["A", "B"] { tab.type("Dial for {party}", "7") }
  run_trial(tab)
  expect (results(tab, "A")[6], results(tab, "B")[6]) == ("90 min 27 s", "103 min 23 s")
  expect verdicts(tab)[0] == "B's door cost 7.2 Wh less, and only the routine differs."
}

test "a kept packing is tried against Crammed, and recovers in just that time when it's watched" {
  set_time_limit(30m)
  tab = keep_no_salad()
  reload_paused(tab)
  set_side(tab, "A", "No salad", 1, 600)
  set_side(tab, "B", "Crammed", 1, 600)
  run_trial(tab)
  (own, crammed) = (results(tab, "A"), results(tab, "B"))
  expect (own[0], own[4], own[6]) == ("25.5 Wh", "15 min 39 s", "None")
  expect crammed[0] == "24.8 Wh"
  expect crammed[4..] == ["19 min 40 s", "Lettuce on Top, 9.1°", "14 min 6 s"]

  for button in ["Watch A", "5×"] { tab.click(button) }
  wait(17s)
  expect tab.texts(css(".openings td"))[..4] == ["No salad", "10 min", "Top", "15 min 39 s"]
}

test "an empty fridge has no warmest food, an hour open isn't cold by the end, and a side outlives its packing" {
  set_time_limit(30m)
  tab = open_paused(:bare)
  for spot in [Spot { x: 36, y: 20 }, on_milk, Spot { x: 36, y: 66 }] { drag(tab, spot, over_rack) }
  expect keep_as(tab, "Empty") is none
  set_side(tab, "A", "Empty", 1, 600)
  set_side(tab, "B", "Bare", 2, 1795, 10)
  run_trial(tab)
  bare = results(tab, "B")
  expect results(tab, "A")[4..] == ["20 min 27 s", "No food", "None"]
  expect (bare[0], bare[4]) == ("116.0 Wh", "Not by the end")
  expect verdicts(tab)[1..] == ["B wasn't cold again by the end."]

  tab.click("Run")
  delete(tab, "Empty")
  expect tab.value("Packing for A") == "Weekly shop" and tab.is_visible("Run")
  expect results(tab, "A") == no_results and results(tab, "B") == bare and verdicts(tab) == []
}

// ## Warnings

test "a jar of jam that keeps the frost guard acting rests the motor, and earns no warning of it" {
  set_time_limit(30m)
  tab = open_paused(:weekly, on: :no_layout)
  keep_one_more(tab, Packing.bottles.contents(), :jam, 17, 68)
  set_side(tab, "A", "One more", 1, 600)
  set_side(tab, "B", "Bottles", 1, 600)
  run_trial(tab)
  expect results(tab, "A")[..3] == ["13.7 Wh", "36.7 Wh", "19.8 Wh"]
  expect verdicts(tab)[1..] == ["A wasn't cold again by the end."]
}

test "a box that keeps the motor running loses, though its door costs less" {
  set_time_limit(30m)
  tab = open_paused(:weekly, on: :no_layout)
  keep_plug(tab)
  set_side(tab, "A", "One more", 1, 600)
  set_side(tab, "B", "Bottles", 1, 600)
  run_trial(tab)
  expect results(tab, "A")[..3] == ["25.6 Wh", "167.7 Wh", "171.0 Wh"]
  expect results(tab, "B")[..3] == ["26.5 Wh", "54.0 Wh", "59.3 Wh"]
  expect verdicts(tab) == [
    "B cost 113.7 Wh less in all, and only the packing differs.",
    "A wasn't cold again by the end.",
    "A's motor hardly rests even with the door shut, so its door's cost says little.",
  ]
}

test "a lettuce that leaves a shelf warm costs less in all, but earns a warning" {
  set_time_limit(30m)
  tab = open_paused(:weekly, on: :no_layout)
  keep_one_more(tab, Packing.weekly.contents(), :lettuce, 17, 15)
  set_side(tab, "A", "One more", 1, 600)
  set_side(tab, "B", "Weekly shop", 1, 600)
  run_trial(tab)
  expect standing_out(tab) == ["44.4 Wh", "51.5 Wh"]
  expect results(tab, "A")[4..6] == ["Not by the end", "Lettuce on Top, 12.2°"]
  expect verdicts(tab) == [
    "A cost 7.1 Wh less in all, and only the packing differs.",
    "A wasn't cold again by the end.",
  ]
}

test "a side that's cold again can still have a motor that hardly rests" {
  set_time_limit(30m)
  tab = open_paused(:weekly, on: :no_layout)
  keep_plug(tab)
  set_side(tab, "A", "One more", 1, 15)
  set_side(tab, "B", "Weekly shop", 1, 600)
  run_trial(tab)
  (own, weekly) = (results(tab, "A"), results(tab, "B"))
  expect own[..2] == ["12.9 Wh", "155.0 Wh"] and own[4] == "1 s"
  expect weekly[..2] == ["25.2 Wh", "51.5 Wh"]
  expect verdicts(tab) == [
    "B cost 103.5 Wh less in all, but both the packing and the routine differ, so this isn't a fair test of any one of them.",
    "A's motor hardly rests even with the door shut, so its door's cost says little.",
  ]
}

test "a motor that only the door keeps running earns no warning" {
  set_time_limit(30m)
  tab = open_paused(:weekly, on: :no_layout)
  set_side(tab, "B", "Bottles", 2, 1795, 10)
  run_trial(tab)

  // Ninety minutes of running is 132 Wh.
  expect results(tab, "B")[2] == "135.5 Wh"
  expect not verdicts(tab).is_empty() and not verdicts(tab).any(it => it.contains("motor"))
}
