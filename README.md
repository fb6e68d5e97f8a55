# Leave the Fridge Open

A cutaway kitchen in the browser, written in Stet and drawn by WebGPU. Open the fridge, and its cold air pours over the sill and across the floor while warm air curls in above. Each second is a minute on the kitchen's clock.

- **Swing the door** by tapping or dragging it. It can be left ajar. While it's open, the fan stops and a cover shuts around the cooling coil. The motor still obeys the thermostat, but chills only the coil, so from a fresh start every shelf warms. If the motor has been running, the cold air that's already around the coil drains out first, and a shelf's air can dip by nearly 10° before it warms, or 11° with the room at 30°.
- **Keep opening it,** and the sensor stays warm, so the thermostat stays on. A frost guard then shuts the coil's cover, for as long as a food in the fridge is below its limit, or has a cell 1.5° below that. The limit is 1.5° with the dial at 4 or above, and 1.25° at 3. For five minutes after the door has been open, it's 2.5° at both. rules/frost.stet has the lower limits for 1 and 2. From 3 up, the guard also acts if the frost that's already loose could take a food below 1.5°, or 1.25° at 3. That's the freezing air on the shelves and at the foot of the duct, and a light food needs more room for it than a heavy one. The guard also acts in an ordinary cycle, and for most of the time in a well-stocked fridge that has been shut for hours. While it has the coil covered and the door is shut, the motor rests, and a line under the picture says that the coil is covered. It never touches the thermostat, so the sensor's lamp can be lit while the motor's is dark.
- **Turn the dial up,** and a shut fridge drifts to the warmer setting. A food that the old setting left cold, even frozen, warms in its own time and may stand beside a bare coil. The guard keeps the old setting's limit for that food, and takes on each warmer setting's once the food is half a degree clear of it. It gives up the old limits three hours after the turn, even if the dial has gone up again since, and a food that's still cold then keeps the coil covered until it has warmed. For five minutes after the door has been open, every food has the new setting's limit.
- **Set the room** from 15° to 30°. That's how warm the rest of the house is, and it's 21° whenever the page loads. The kitchen's air follows over an hour or two. Moving the slider doesn't start afresh, or end a timed opening or a watched routine. "Start again with" keeps the setting, and starts with the room already that warm. Water, pickles and jam come off the rack at the slider's temperature. The chart reaches 5° above the warmest setting since the last fresh start, and never less than 26°.
- **The mist and the cat go by the room's warmth,** and not straight by the slider. While the room settles, its warmer air shows orange and its colder air blue, and then it's clear again. The cat leaves when her bed is 6° colder than she's used to, and comes back when it's within 2°. She's used to the warmest that it has been, up to the slider's setting, so the old air of a room that's warming doesn't disturb her. The mist inside the fridge, the coils and the heat view go by the temperature alone.
- **Drag food** from the rack onto the shelves, the table or the floor, and back to the rack to be rid of it. A tap only shows its label. Whatever stood on it falls or slides, and may stay wedged by one end. The soup comes hot. Each item's halo goes from green through yellow and red to violet, with its time spent above 8°C.
- **Keep a packing** of your own under a name, and it works wherever the four ready-made ones do. It has the kinds and places of the foods that stand in the fridge, even none, and starts with everything at the dial's temperature. The browser keeps up to six. A name has 1 to 20 characters, and no two packings share an arrangement, or a name in any capitals. One that comes back damaged or impossible, as with a food that floats, is left out, with a notice. It's erased when you dismiss that, or next keep or delete one. If the browser won't save, the page says so, and has the change until a reload.
- **Settle the argument** between two sides, each with a packing, a dial and a routine: 1 to 20 wide openings of 5 seconds to 30 minutes, with 5 seconds to 30 minutes shut between, all within the first hour. "Run" plays each for two kitchen hours from a fresh start, out of sight, and says which cost less. "Watch" plays a side in the picture, until you take over the door or start again. Both have the room at 21°, wherever its slider is, so "Watch" puts the slider back there.
- **Read the verdict.** If the packings or the dials differ, it goes by the cost in all. If both are alike, it goes by the door's cost. The figure that it goes by stands out in the table, and none does while there's no verdict. Costs that are under 3.0 Wh apart, as they're shown, are about the same. It says which settings differ, and warns when more than one does. It then warns of each side that wasn't cold again by the end, even the winner, and of each side whose motor runs for more than 90 minutes of the two hours with the door left shut. That motor hardly rests, so its door's cost says little.
- **Read a side's results.** "The door's cost" is the motor's work beyond that of the same fridge left shut, plus half of the extra heat within its walls at the end. "Cost in all" is all of the motor's work, plus half of the heat gained within the walls since the start, or less half of the heat lost. Neither is ever less than nothing. "First to warm" is the first shelf whose air gets 3° above the dial at any time in the two hours, even with the door shut. "Cold again in" counts from the last shutting, and its five cold minutes have to end within the two hours. "Longest time above 8°C" is the most that any one food spent there in all, as its halo counts it. A food that reaches past a shelf is on the level that its middle is in, and a tie for the warmest goes to the higher. A single opening has no time shut between, so that field is off and doesn't count as a difference. Results stay until their side is changed, even through a run that's stopped.
- **Look back at the latest openings.** A table records which shelf warmed first, how long the recovery took, and what the motor used. The fridge has recovered once every shelf has stayed no more than 2° above the dial for five minutes on end, with the door shut. "Cold again in" and "Motor used" count up to the start of those five minutes. Until they have passed, the row's time ends in "…", and opening the door or starting again cuts it short.
- **Fool the thermostat** by dragging its round sensor into the milk, or beside the soup.
- **Switch to the heat view** to watch warmth creep through each food's cells. Drag the air to stir it, and keep an eye on the cat.
- **Use the keyboard** for any of that. Tab to the picture, and the arrows move a ring, faster with Shift. Space or Enter takes hold and lets go.
- **A finger that stays within 10 pixels** of where it came down is a tap. Once it has gone further, it's a drag until it lifts, even if it comes back. A mouse or a pen drags once it has moved by most of a cell.
- **On a phone that's held sideways,** the whole picture fits on the screen. A swipe on it is a gesture in the kitchen, so there's room beside it to scroll by.
- **An interrupted gesture is never a tap.** That's when the browser cancels a touch, or when the keyboard has hold and the picture loses the focus or is pressed. A food is put down from where it was picked up, with its heat and its halo, so it lands elsewhere if others have fallen into its place. One that's just been taken from the rack goes back there. A dragged door or sensor stays where it has got to.

It's a toy. It's a flat slice, and its sizes and materials are tuned so that things happen while you watch. So compare its figures with each other, and don't take them for a real fridge's, or as advice on food safety. Nothing freezes or thaws, and the fan and the lamp give no heat. The air that a food or the door covers waits, as warm as it was, until it's uncovered.

    stet run      # serves it at http://127.0.0.1:8080
    stet prove    # proves the claims
    stet test     # runs the tests, which need Chromium

## Its limits

The measured figures here and under the rules are for a room at 21°, unless they say otherwise. The proofs hold for any room.

- **A trial can't compare rooms.** A side has no room of its own, so trials stay at 21° and "Watch" puts the slider back.
- **A shut fridge may let food get warm** in a hot room, or in Crammed after some hours. With the dial at 4, Crammed's lettuce on Bottom passes 8° after about nine hours.
- **The cat only feels how cold her bed is.** With the room at 15° and the dial at 7, the air from Crammed isn't cold enough to move her. If the slider is turned down and straight back up while the clock runs, the draft from the house may move her too. She may miss an opening just after the room is turned down.
- **With the dial at 4, one food in the wrong place can keep the motor running, or leave a shelf warm.** A lone box of leftovers that plugs the gap between the Lower shelf and the door keeps the cold from the sensor, and the motor runs for 108 minutes of a trial's two hours with the door shut. Add a lettuce to Weekly shop, on the pickles and as far back as it goes, and Top is never cold again after ten minutes open.
- **"Cold again" doesn't mean that it stayed cold.** The verdict's warning goes by "Cold again in", which stops at the first five cold minutes. With that lettuce on the pickles and a peek of 15 seconds, the fridge is cold again at once and earns no such warning, though Top's air ends at 8.6°. "Warmest food" shows it. There's no warning of a shelf that's warm at the end, since one can end just over the line in an ordinary cycle.
- **With the dial at 3, a well-stocked fridge ends up little colder than at 4,** since after some hours it's the frost guard that sets the pace.
- **Nothing is promised of a fooled thermostat.** The frost guard doesn't go by the sensor, but moved sensors have had far less trying than the usual one.
- **"Frozen" goes by a food's mean,** which is the figure that the page shows. A cell at the edge can be 5° below zero for a while. With the dial at 1 or 2, whole foods may freeze even with the door shut, and they still may after it's turned up, until they've warmed.
- **Air behind the door waits as warm as it was,** even for hours after the room has changed, and comes out when the door opens.
- **Food that's let go just outside the shut door may land inside.**
- **A packing may be named "Your own",** which is also what "Latest openings" calls one with no name. A name of one zero-width space is accepted too.
- **A packing that blocks the air can win a trial just by staying warm,** and only the warning says so. Of 38 that were made by hand, 14 weren't cold again after ten minutes open, and all 14 cost less in all than Weekly shop.
- **The room's slider can send the cat back to bed in the fridge's cold air.** If it's turned down and back up while she's on the stool, she jumps down and stays down, though no air has changed.
- **A pot of soup can keep the cat out of bed for about two hours.** That happens if it stands on her bed for a minute while the room is warming from 21° to 30°.
- **Both sliders drop arrow keys that come within one frame.** Seven presses at once took the room from 21° to 23°. Presses that were 150 ms apart all counted.
- **The chart's top can forget a fresh start's warm room.** Pause, start again at 30° and set the room to 21°, and the chart reaches 26° and not 35°.
- **A very wide name overflows a narrow screen.** A packing that's named with twenty 🥬 makes the page 379 pixels wide on a screen of 320.
- **Air can be below zero.** Crammed's top air goes there while the motor runs.
- **A shelf has warmed once its air has risen 3°.** So the one that warms first or last is the first or last to do that.
- **A trial takes a while.** It plays four kitchens at once, since each side is also played with its door shut. That took 17 to 23 seconds in Chromium on four cores, and it hasn't been timed on a phone.
- **"Latest openings" isn't a fair comparison,** as its note says. A row names the packing that was there when the door opened, and doesn't show the dial, the room, later changes to the food, or how long the fridge had run. Turning the dial from 4 to 7 as the door shuts takes Weekly shop's 13 minutes to 9. Bottles recover before Weekly shop from a fresh start, and at about the same time once each has run for two hours.
- **Only kept packings are saved.** A reload or a fresh start discards any other without asking, and a reload discards the table, the two sides and their results too.

## Its rules

Heat is kept in whole millijoules, in a ledger that other code can only change through a few methods. The proofs don't rule out a panic, and they stop short of the page: that its controls do what they say, and that it shows the right figures, is only tested. So is working out a food's temperature, which is the mean of its cells, and finding its coldest cell. The frost guard and the halos rely on those.

**Every unit of heat taken from inside comes out at the rear coil, along with the motor's own.**
- Proved: in a step in which it runs, the motor does 88 joules of work. Whatever the cooling coil loses to it, the rear coil gains exactly that and the work, the running totals grow by just those amounts, and no other cell changes. Heat is then conducted once, and after that only air changes. One coil is inside the fridge and the other behind it, and the rest of the house takes no heat straight from the fridge.
- Proved: the heat in all the cells always equals what things brought in with them, less what they took away, plus the motor's work, less what went to the rest of the house.
- Proved: the balance's three figures add up as they're rounded, and none falls while the true totals grow.
- Only tested: that the motor takes enough to keep the fridge cold.

**The thermostat switches only on its sensor's reading.**
- Proved: in each step it turns on if the sensor reads more than 1.5° above the dial, turns off if it reads more than 1.5° below, and otherwise stays as it was. The motor runs in just those steps when it's on, apart from any in which the door is shut and the coil is covered. The reading is the temperature of the very cell at the sensor's place, whether that's air, a fitting or part of a food that stands there.
- Proved: no control switches it, be that the door, the dial, the room, the sensor, a draft or moving food, and the compiler checks that nothing but a step gives it a reading. Only choosing a packing or watching a side gives the picture a new kitchen, whose thermostat starts afresh.
- Only tested: that the pointer puts the sensor where it points.

**Food never moves heat faster than its material allows.**
- Proved: heat passes between two touching cells from the warmer to the colder, at the rate of the poorer conductor. A food's cell is made of that food's material, and has at most four contacts, whatever has been done with the door, the cover and the food. So in a whole step, it gains or loses no more than its material lets through four sides, at the widest gap in temperature between it and what it touches.
- Proved: no control changes the heat in any cell, except that fetching a food fills a slot that no other food has. A food that's moved keeps its own cells. The compiler checks that nothing but a step moves heat.
- Only tested: that the contacts are just the cells that are side by side, with none listed twice. They're compared with a plain search, with the door shut, ajar and open, the coil covered and bare, and food moved, removed and held.

**Moving the room's slider changes the temperature of nothing in the kitchen until the clock moves.**
- Proved: it changes nothing in the kitchen but the house's warmth, and ends no timed opening or routine. In each step, the air that comes in is as warm as that. Starting again keeps the setting, and only the slider and "Watch" change it.
- Only tested: that a fresh room is already that warm, how soon the air follows, how warm each food is when it leaves the rack, the rack's labels, the mist, the cat, the chart, and the figures at 15°, 21° and 30°.

**An open door never makes the fridge a freezer.** From a fresh start, no shelf's air falls more than a degree while the door stays open. In a later opening it may dip, but with the dial kept at 3 or above and the sensor in its usual place, no food should reach 0°. That has held in every packing, room and rhythm that's been tried, and isn't proved.
- Proved: a covered coil touches nothing, and it's covered while the door is open. With the door shut, it's only covered while some part of a food is colder than the dial, or the frost that the guard reckons with could take a food below 1.5°.
- Proved: with the dial at 3 or above, the coil is covered while any food in the fridge is at 0° or below. The exception is a food that's still cold from a setting of 1 or 2, once the door has been shut for five minutes. It's covered too while that frost could take a food to 1°, with the same exception. Measuring the frost, and how far it could take a food, is only tested. None of this proves that the cover shuts soon enough to keep a food from freezing.
- Only tested: in each packing, two hours wide open or ajar warm the shelves from the top down, going by when each has risen 3° with the dial at 4. With the room at 15° or 30° and the door wide open, Bottom may warm before Lower. With dials, angles and sensors drawn at random, and in repeated openings, nothing but the covered coil gets colder than the coldest thing was when the door opened.
- Only tested: packings of your own. slow/own_packings.stet draws 240 of 1 to 15 foods, half with a gap by the door plugged. Each has its own rhythm for two hours, a dial from 3 to 7 and a room at 15°, 21° or 30°. The coldest food in them stays 1.3° above freezing, and the script fails under 1°. The tests have twelve awkward packings whose door opens just as the guard acts, and eight hard cases. A search of about 1,200 runs on a quicker copy of the simulation, which isn't kept, worked toward the coldest food and got to 0.9°. Food that's put in while the fridge runs wasn't part of any of these.
- Only tested: repeated openings. The tests have ten rhythms. slow/repeated_openings.stet has 400 more for the four packings and 200 for one light food by itself, of two hours each. All are tried with the room at 15°, 21° and 30°. With the dial at 3 or above, the coldest food in them stays 1.6° above freezing, or 1.4° with the room at 15°. At 2 and 1, they allow −2° and −3°.
- The dip was measured, and isn't proved. In Crammed with the dial at 4, open the door for ten minutes, shut it for 800 seconds and open it again: Bottom's air falls from 7.1° to −0.5° in four minutes, and then warms. The deepest dip in the slow script is 9.6°, from 8.8° to −0.8°, in Crammed with the dial at 6. The tests fail at 10°. With the room at 30° its deepest is 10.7°, and it fails at 11.5°. A packing of your own may differ.

**A shut fridge settles to about the power that it used at first.**
- Proved: with the door shut, the motor does no work while the coil is covered.
- Only tested: what it then uses. slow/left_shut.stet leaves each ready-made packing shut for a day. With the dial at 3 or 4, it uses at most 75 Wh in each four hours, and no halo grows in Bare, Weekly shop or Bottles. With the dial at 4, it uses at most 80 Wh with the room at 22°, and 95 at 30°. Bottles settle too after a heatwave, or a turn from 3 to 4. The script fails above 90 Wh, or 120 at 30°. A packing of your own may differ, as the limits above say.

**In a fridge that has been shut for five minutes, turning the dial up never by itself covers the coil.**
- Proved: if the coil was bare before the turn, it's bare just after it.
- Proved: the guard keeps an old setting's limits for a food only after the dial has been turned up, and only until that food is half a degree clear of the new limits, or for three hours if that's sooner. Turning the dial again meanwhile doesn't put that off. Until then it protects that food at least as the old setting did, wherever in the fridge it's moved to.
- Proved: an open door starts five minutes in which every food has the new limits. That no control cuts those minutes short isn't proved.
- Only tested: that the coil stays bare beside a food that's left to warm, and what the next three hours cost. From 3 to 4, Bottles use at most 45 Wh and Weekly shop 50, and no food freezes. From 1 to 4, Bare uses at most 45 Wh, and from 1 to 2, Bottles use at most 60. No halo grows in Bare from 1 to 4, or in Weekly shop from 2 to 4.
- Only tested: that frozen food then thaws. From six hours after the turn until a day after it, every food is above 1.4° in Weekly shop turned from 2 to 3, and above 0.8° in Bottles turned from 1 to 4 in a room at 30°.

**The table never calls the fridge cold again if a shelf gets more than 2° above the dial in the next five minutes.**
- Proved: the table gets one reading of the kitchen after each step, with the kitchen's own door, dial and motor's work. A row counts from the start of the first step for which the door is open. It's marked as recovered just when the door has shut and every shelf has then stayed no more than 2° above the dial for five minutes on end. Its time and its motor's work are those at the start of those minutes, and it never changes again. Starting again before then cuts it short, and so does a step with the door open. Opening and shutting it while paused takes no time, and leaves no mark.
- Only tested: that a shelf's reading is the mean of its air, which shelf warmed first, how long the door was open, and that the table shows a recovery's time to the second, and an opening's too if it's under an hour.

**An interrupted gesture never loses a food that was in the kitchen.**
- Proved: an interruption moves neither the door nor the sensor, and changes nothing unless a food is being carried. Putting that food back loses none, moves no other, and changes no heat and no halo.
- Only tested: that each kind of interruption reaches the hand as one, that the hand remembers where a food came from, and where the food lands. If the whole kitchen has no room for it, it stays in the hand until it's dragged away.

**A side's results depend only on its own settings, and are just what the kitchen does when that side is watched untouched.**
- Checked by the compiler: each play runs in a worker that's given only its side, and can't read the page's state, a clock or anything else.
- Proved: a routine is accepted just when it's within the limits. It has the door wide open during each of its openings, and otherwise shut. In a trial, each step has the door where the routine does, or shut for the fridge that's left shut. A trial starts with the house at 21°. "Watch" makes a new kitchen from the side's packing and dial, with the house at 21° too, and each step then moves the door by the same rule. Starting again ends that.
- Proved: from the two plays' totals, the door's cost and the cost in all are as they're given above, to within a millijoule.
- Only tested: that a trial's figures are those of watching it. For one side, they're compared with a plain record of two hours in a kitchen that had been meddled with. Other tests check how the typed fields are read, which heat counts as inside and as gained, that taking over the door ends a routine, and the page's figures for eighteen sides. The tests' browser has no real workers, so those were only tried by hand.

**Between different packings or dials, the verdict never favors the side that cost more in all.**
- Proved: it goes by the door's cost just when both the packings and the dials are alike. It names a side just when that side's figure is at least 3.0 Wh less, as it's rounded. Between different packings or dials, the side that it names cost less in all, even before rounding.
- Only tested: the rest of its sentence, with the gap and the settings that differ, and that the page shows it and makes the right figure stand out.

**A verdict never passes over a side that wasn't cold again by the end.**
- Proved: whichever side wins, it warns of just those whose results have no time for "Cold again in". It also warns of just the motors that were counted as running for more than 90 minutes with the door left shut.
- Only tested: that a side's time is that of its last opening, that the motor's minutes are counted rightly and in the fridge that's left shut, and that the page shows the warnings.

**Running a trial changes nothing in the kitchen.**
- Proved: a run never sends the picture's kitchen an input, or sets its speed.
- Only tested: that the buttons are wired to the right things, and that a paused kitchen's figures, chart and table are the same after a run.

**No packing, however it was stored, starts with food overlapping anything or outside the fridge.**
- Proved: in every new kitchen, each food is inside the fridge, and overlaps no shelf, no panel, no other food and no part of the coil's duct. A kept packing's type can't hold anything else.
- Proved: a packing is refused just when its trimmed name is empty or too long, its name or its arrangement is in use, or six are kept already. A refusal changes nothing, and deleting one loses no other.
- Only tested: that a new kitchen has all of its packing's foods, in their places and at the dial's temperature. That goes for a trial and for "Watch" too.
- Only tested: telling whether two arrangements are the same, that whatever a hand leaves standing in the fridge counts as a packing, that one with floating food doesn't, and that packings are saved and read back, with only the unsound ones left out.

**Some smaller things.**
- Proved: in each step, a food's halo counts a second if that food is above 8°C, and no control changes a halo. No two standing foods overlap. Taking a food out loses no other, and sends none upward or out of the fridge.
- Only tested: that a halo is drawn in the right color, that a tap moves nothing, even if a finger slips, that the picture fits a screen with room to scroll by, and that a falling food passes through no shelf and isn't left floating.
- Only tested: that a food that's let go finds a place to land, clear of the fittings and with something under its middle. If the whole kitchen had none, it would go back to the rack.

Of how the air moves, it's only proved that the wind carries heat just between places that share a side, and that it's told are open air. Tests check that cold air sinks, that it doesn't pass through walls or round the room's edges, that the wind makes no new extremes of temperature, that the shelves warm from the top down, and that the four packings recover in certain times. Other tests look in the picture for the fridge, both mists, the motes, food, halos, coils, the sensor, the heat view and the cat, and read the page's figures. They check that each 20-second stretch of the chart is marked just if the door was open, or the motor ran, at some time in it. They also check that each food in each packing shows its own halo on all four sides in both views, that the shelves' labels cover no food, that the frost guard's words show just when it has the coil covered and move nothing, and that a paused heat view shows the kitchen as it is. They use a software GPU, and it hasn't been run on a real one.

## The code

It's all in site/src.

| | |
|-|-|
| rules/ | The ledger, the materials, the thermostat, the house, the frost guard, the floor plan, the stacking, the packings and the routines, all in whole numbers. Start with ledger.stet. |
| sim/ | The wind, the layout, and kitchen.stet, which steps everything and has the claims about a step and the controls. It runs as Wasm. |
| world.stet | The kitchen with the hand, the journal of openings and the cat. It takes inputs and gives snapshots. |
| trial.stet | Plays a side in a kitchen of its own. ui/argument.stet runs it in workers, and ui/verdict.stet compares the two. |
| saving.stet | Writes and reads the kept packings. Their layout is recorded in saved/, at the project's top. |
| art/ | Draws a snapshot. scene.stet has the order. |
| ui/ | The page's controls and instruments. |

The page uses Stet's look, icons, dialogs and data table. The notices about storage aren't widgets/toasts, since they show for just as long as they're true. The labels over the picture aren't widgets/tooltips, and dragging isn't extra/sortable, since both work on elements and the food is painted on a canvas. The choice of view isn't widgets/tabs, since it recolors one picture and has no panels. The picture's keys aren't widgets/shortcuts, which is for commands that work all over a page.
