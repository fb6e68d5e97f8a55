// The frost guard, which shuts the cooling coil's cover before a food can freeze.
//
// The thermostat only knows its sensor, which can stay warm while food elsewhere is too cold. That
// happens when the door keeps opening, when a food stalls the fan's draft, and in a well-stocked
// fridge that has been shut for hours. So the guard goes by the foods themselves. It acts for as
// long as one of them is at risk, and never touches the thermostat.
import ../rules/foods { Kind, most_foods }
import ../rules/materials { Cell }
import ../rules/plan
import ../rules/thermostat { Dial }
import ./food { Food, Slot }

// ## What it remembers

// Cold air keeps coming for a while after the cover shuts. Much more does if the door opens, since
// the fan stops and the duct drains onto the bottom shelf. A door that has just been open may well
// open again, so the guard is wary for this long afterward.
const wary_seconds = 300

// A food in the path of the cold air never warms to a new setting, so it keeps an old one for only
// this long.
const old_setting_seconds = 3 * 3600

type OldSettings = [Dial?; most_foods]

const no_old_settings: OldSettings = [none; most_foods]

// Its times are by the kitchen's clock.
pub type FrostGuard {
  // Until then the door has only just been open, and the limits are stricter.
  pub readonly wary_until: Int = 0,
  // The frost that it reckons with, which is at least what's loose near the food.
  pub readonly frost: Size = 0,
  // A food that's still cold from before the dial was turned up would keep the coil covered, and
  // let the rest get warm. So it keeps the old setting's limits, under its slot.
  old_settings: OldSettings = no_old_settings,
  // From then on, every food has the dial's own limits.
  pub readonly old_settings_until: Int = 0,
}

pub fn FrostGuard.new() -> FrostGuard { FrostGuard {} }

pub fn FrostGuard.old_setting(self, item: Food) -> Dial? { @old_settings[item.slot] }

// Whether a food only has an old setting while there's time left, and one that's below the dial.
pub spec fn FrostGuard.suits(self, now: Int, dial: Dial, all: [Food]) -> Bool {
  every item in all {
    if @old_setting(item) is some(setting) { setting < dial and now < @old_settings_until }
  }
}

// ## When it acts

pub fn FrostGuard.is_acting(self, now: Int, dial: Dial, all: [Food], cells: [Cell]) -> Bool {
  proved require @suits(now, dial, all)

  // From 3 on the dial up, it acts for a frozen food, unless that food has an old setting of 1 or 2
  // and the door has been shut for five minutes.
  claim every item in all {
    is_frozen = plan.interior.holds(item.space) and item.temperature(cells) <= 0
    is_excused = @old_setting(item) is some(1 | 2) and now >= @wary_until
    if is_frozen and dial >= 3 and not is_excused { result }
  }

  // Even then, the old setting's limits hold. Just after an opening, the dial's own always do.
  claim every item in all {
    (mean, coldest) = (item.temperature(cells), item.coldest_part(cells))
    chill = chill_from(@frost, item.kind)
    is_too_cold = is_at_risk(@old_setting(item) else dial, false, mean, coldest, chill)
      or (now < @wary_until and is_at_risk(dial, true, mean, coldest, chill))
    if plan.interior.holds(item.space) and is_too_cold { result }
  }

  // It acts for nothing else, so a shut fridge is cooled if no food is colder than the dial, or
  // could be taken below 1.5 degrees by the frost.
  claim if result {
    any item in all {
      coldest = min(item.temperature(cells), item.coldest_part(cells))
      chilled = item.temperature(cells) - chill_from(@frost, item.kind)
      plan.interior.holds(item.space) and (coldest < dial * 1000 or chilled < 1500)
    }
  }

  all.any(item => plan.interior.holds(item.space) and @acts_for(item, now, dial, cells))
}

fn FrostGuard.acts_for(self, item: Food, now: Int, dial: Dial, cells: [Cell]) -> Bool {
  is_wary = now < @wary_until
  setting = if is_wary { dial } else { @old_setting(item) else dial }
  chill = chill_from(@frost, item.kind)
  is_at_risk(setting, is_wary, item.temperature(cells), item.coldest_part(cells), chill)
}

// The coldest that a food may be before the cover shuts. Below 3 on the dial, someone has asked for
// frost.
table least_mean(dial: Dial, is_wary: Bool) -> Int {
  1 | false => -1500
  2 | false => -500
  3 | false => 1250
  _ | false => 1500
  1 | true  => 500
  2 | true  => 1500
  _ | true  => 2500
}

// A food's coldest cell may be this much colder still.
const cell_leeway = 1500

// `mean` is a food's temperature, `coldest` is that of its coldest cell, and `chill` is how much
// colder it may yet get.
fn is_at_risk(dial: Dial, is_wary: Bool, mean: Int, coldest: Int, chill: Size) -> Bool {
  // From the usual dial up, it never overlooks a food that has begun to freeze.
  claim if dial >= 4 and (mean <= 0 or coldest < 0) { result }

  // From 3 up it acts before a food freezes, and two degrees before if the door has just been open.
  claim if dial >= 3 and mean <= (if is_wary { 2000 } else { 500 }) { result }

  // It also acts a degree before the frost could freeze a food, however warm that food is now.
  claim if dial >= 3 and mean - chill <= 1000 { result }

  // It never holds back the cold from a food that's no colder than the dial asks, unless the frost
  // could take it below 1.5 degrees.
  claim if min(mean, coldest) >= dial * 1000 and (dial < 3 or mean - chill >= 1500) { not result }

  least = least_mean(dial, is_wary)
  mean < least
    or coldest < least - cell_leeway
    or (dial >= 3 and mean - chill < least_mean(dial, false))
}

// ## How it keeps up

// Call this after each step.
pub fn FrostGuard.pass_step(
  edit self,
  now: Int,
  dial: Dial,
  is_door_open: Bool,
  all: [Food],
  cells: [Cell],
  is_air: [Bool],
) {
  proved require food.are_in_order(all)

  if is_door_open { @wary_until = now + wary_seconds }
  @frost = remembered(@frost, loose_frost(cells, is_air))
  if now < @old_settings_until {
    @catch_up(dial, dial, all, cells)
  } else {
    @old_settings = no_old_settings
  }
}

// Call this when the dial is turned.
pub fn FrostGuard.follow_dial(
  edit self,
  now: Int,
  from: Dial,
  to: Dial,
  all: [Food],
  cells: [Cell],
) {
  proved require food.are_in_order(all)

  // Turning it again gives a food that already has an old setting no longer.
  if all.all(item => @old_setting(item) is none) { @old_settings_until = now + old_setting_seconds }
  @catch_up(from, to, all, cells)
}

// Call this when a new food takes a slot, since the last one there may have had an old setting.
pub fn FrostGuard.forget(edit self, slot: Slot) { @old_settings[slot] = none }

// Moves each food on from the setting that it had, as far toward the dial as it has warmed.
fn FrostGuard.catch_up(edit self, from: Dial, to: Dial, all: [Food], cells: [Cell]) {
  proved require food.are_in_order(all)
  claim @has_caught_up(old self, from, to, all, cells)
  claim every item in all { @adds_no_risk(old self, item, from, to, cells) }

  // A food only gets an old setting when the dial goes up, and never a colder one than it had.
  claim every item in all {
    if @old_setting(item) is some(setting) {
      ((old self).old_setting(item) else from) <= setting < to
    }
  }

  for k, item in all {
    invariant every done in all[..k] { @adds_no_risk(old self, done, from, to, cells) }
    invariant @has_caught_up(old self, from, to, all[..k], cells)
    invariant every later in all[k..] { @old_setting(later) == (old self).old_setting(later) }

    @old_settings[item.slot] = @setting_to_keep(item, @old_setting(item) else from, to, cells)
  }
}

fn FrostGuard.setting_to_keep(self, item: Food, last: Dial, dial: Dial, cells: [Cell]) -> Dial? {
  chill = chill_from(@frost, item.kind)
  next_old_setting(last, dial, item.temperature(cells), item.coldest_part(cells), chill)
}

// Whether each food's old setting has followed the dial, going by that food's own temperature.
pub spec fn FrostGuard.has_caught_up(
  self,
  was: FrostGuard,
  from: Dial,
  to: Dial,
  all: [Food],
  cells: [Cell],
) -> Bool {
  every item in all {
    @old_setting(item) == @setting_to_keep(item, was.old_setting(item) else from, to, cells)
  }
}

// Whether a food is only at risk under the setting that it has now if it was under its last one.
spec fn FrostGuard.adds_no_risk(
  self,
  was: FrostGuard,
  item: Food,
  from: Dial,
  to: Dial,
  cells: [Cell],
) -> Bool {
  (mean, coldest) = (item.temperature(cells), item.coldest_part(cells))
  chill = chill_from(@frost, item.kind)
  if is_at_risk(@old_setting(item) else to, false, mean, coldest, chill) {
    is_at_risk(was.old_setting(item) else from, false, mean, coldest, chill)
  }
}

// A food has warmed to a setting once it's this far above that setting's limits. One that's only
// just above them is still giving up heat to the cold around it, and would dip under them again.
const warming_margin = 500

// Given the setting that the guard last went by for a food, this is the old one to go by now, or
// none if the food has warmed to the dial.
fn next_old_setting(last: Dial, dial: Dial, mean: Int, coldest: Int, chill: Size) -> Dial? {
  // It guards a food at least as well as before, and only keeps a setting that's below the dial.
  claim if result is some(setting) { last <= setting < dial }

  // It keeps one just until the food is half a degree clear of the dial's limits.
  claim (result is none)
    == (dial <= last or not is_at_risk(dial, false, mean - 500, coldest - 500, chill))

  // Moving on never puts at risk a food that wasn't.
  claim if is_at_risk(result else dial, false, mean, coldest, chill) {
    is_at_risk(last, false, mean, coldest, chill)
  }

  // A food that has got to 1.75 degrees all through, with its chill to spare, is kept from freezing
  // again.
  claim if dial >= 3 and min(mean - chill, coldest) >= 1750 { (result else dial) >= 3 }

  for setting in last..dial {
    if is_at_risk(setting + 1, false, mean - warming_margin, coldest - warming_margin, chill) {
      return setting
    }
  }

  none
}

// ## Loose frost

// Frost counts where it's near the food: among the shelves, and at the foot of the duct, from where
// it drains onto the bottom one as soon as the door opens. Higher in the duct, it's no threat yet.
const among_shelves = plan.rect(16, 9, 31, 59)
const foot_of_duct = plan.rect(11, 53, 5, 15)
const near_food: List<Size> = among_shelves.places() + foot_of_duct.places()

// Frost is the heat that it would take to bring freezing air up to zero.
pub fn loose_frost(cells: [Cell], is_air: [Bool]) -> Size {
  var total: Size = 0
  for place in near_food {
    if is_air[place] { total += max(-cells[place].heat, 0) }
  }

  total
}

// Frost dwindles as soon as the cover shuts, so a guard that went by each reading would flap. It
// adds a kilojoule to a new peak, and then forgets two joules in each step.
fn remembered(last: Size, frost: Size) -> Size {
  claim frost <= result <= max(last, frost + 1_000_000)
  claim if frost <= last { result == max(frost, last - 2000) }

  if frost > last { frost + 1_000_000 } else { max(frost, last - 2000) }
}

// Shutting the cover doesn't call back the frost that's already loose, and one food may get 45% of
// it. This is how far that would chill a food, which is furthest for a light one.
fn chill_from(frost: Size, kind: Kind) -> Size {
  frost * 45 / (100 * kind.cell_count() * kind.material.capacity)
}

// A lettuce takes 1,440 joules a degree, and a bottle of water 7,040.
expect chill_from(3_200_000, :lettuce) == 1000 and chill_from(3_200_000, :water) == 204
