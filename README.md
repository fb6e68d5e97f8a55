# Leave the Fridge Open

This page settles arguments about the fridge door. It shows a kitchen with the fridge cut open, so you can watch the cold air pour out, see which shelf warms first, and compare what two habits or two packings cost. Each second is a minute on the kitchen's clock.

It's written in Stet. Run this in the project's folder, and open http://127.0.0.1:8080 in a browser that has WebGPU:

    stet run

The door soon opens by itself for ten minutes, unless you do something first. Tap or drag the door, drag food from the rack onto the shelves, or drag the air to stir it.

It's a toy. It's a flat slice, and its sizes and materials are tuned so that things happen while you watch. So compare its figures with each other, and don't take them for a real fridge's, or as advice on food safety.

## Settle an argument

Is one long look in the fridge cheaper than ten short ones?

1. Click "Settle the argument", under the title. The two sides are already set for this question. Both have the packing "Weekly shop" and the dial at 4°. Side A has 1 opening of 10 min. Side B has 10 openings of 1 min, with 5 min shut between.
2. Click "Run". The page plays each side for two kitchen hours, out of sight, and then shows this:

   > B's door cost 5.6 Wh less, and only the routine differs.

   | In two hours | Side A | Side B |
   |-|-|-|
   | The door's cost | **25.2 Wh** | **19.6 Wh** |
   | Cost in all | 51.5 Wh | 45.9 Wh |
   | Motor used | 56.1 Wh | 58.6 Wh |
   | First to warm | Top | Top |
   | Cold again in | 13 min 22 s | 13 min 0 s |
   | Warmest food | Cheese on Top, 6.9° | Lettuce on Bottom, 7.5° |
   | Longest time above 8°C | None | None |

   So the ten short looks win. B's motor used a little more, but B's fridge ended up colder, and the costs allow for that.
3. Click "Watch A" to see that side in the picture, and "5×" to hurry it along. Once the fridge has recovered, the top row of "Latest openings" reads Weekly shop, 10 min, Top, 13 min 22 s and 30.5 Wh.

To settle your own argument, change either side and run it again. To try your own packing, arrange the food, click "Keep this packing", and choose it for a side.

## What's proved, and what's only tested

`stet prove` proves these for any packing, dial and room:

- **Every unit of heat taken from inside comes out at the rear coil, along with the motor's own.** All the rest is accounted for too, and the balance's three figures add up as they're rounded. That the motor keeps the fridge cold is only tested.
- **The thermostat switches only on its sensor's reading,** and no control switches it. The motor obeys it, but does no work while the door is shut and the coil is covered.
- **Food never moves heat faster than its material allows,** and no control changes its heat or its halo. That just the cells that are side by side touch is only tested, against a plain search.
- **The cooling coil is covered while the door is open, and then chills nothing else.** From 3 on the dial up, it's also covered while a food in the fridge is frozen or loose frost could take it to 1°, unless that food has yet to warm from a setting of 1 or 2. In a shut fridge, it's only covered while part of a food is colder than the dial, or the frost could take one below 1.5°. Measuring the frost is only tested, and so is that the cover shuts soon enough.
- **Turning the dial up never by itself covers the coil,** once the door has been shut for five minutes. No food keeps an old setting's limit for more than three hours.
- **The Room slider changes no temperature in the kitchen until the clock moves,** and ends no timed opening or routine.
- **"Latest openings" never calls the fridge cold again too soon,** going by the shelves' readings.
- **A trial's door follows its routine, and its costs follow from its totals.** A run sends nothing to the kitchen in the picture, and the compiler checks that each play is given only its side. That its figures are those of watching that side is only tested.
- **Between different packings or dials, the verdict never favors the side that cost more in all.** It warns of just the sides whose results show no recovery, or a motor that hardly rests. Counting those results is only tested.
- **No packing starts with food overlapping anything or outside the fridge,** however it was stored. That a new kitchen has all of its packing's foods, that none floats, and that packings are compared, saved and read back rightly are only tested.
- **Taking out a food loses no other, and nor does putting one back after an interruption.** That the hand hears of each interruption, and where a food lands, are only tested.

The proofs don't rule out a panic, and they stop short of the page. So the controls, the picture and the figures that are shown are only tested. So are how the air moves, and working out the temperature of a food or a shelf, which the proofs take on trust. **That no food freezes, and what a shut fridge uses, are only tested too,** with the margins that are given below.

`stet test` runs the tests, which need Chromium. They use a software GPU, emulated phones and no real workers. The workers were tried by hand, and a real GPU and a real phone haven't been.

## The rules in detail

Measured figures are for a room at 21°, unless they say otherwise.

### The door and the thermostat

The door can be left ajar. While it's open, the fan stops and a cover shuts around the cooling coil, so the motor chills only the coil. "Open for 10 min" shuts it ten minutes after the last press, unless you take over the door or start again.

The thermostat turns on when its sensor reads more than 1.5° above the dial, and off when it reads more than 1.5° below. The round sensor reads whatever it's in, so you can fool it by dragging it into the milk or beside the soup. The motor draws 88 watts.

From a fresh start, no shelf's air falls more than a degree while the door stays open. With the dial at 4, the shelves of each ready-made packing warm from the top down, though Bottom may beat Lower in a room at 15° or 30°. If the motor has been running, the cold air around the coil drains out first, and a shelf's air dips before it warms. Even then, nothing but the coil gets colder than the coldest thing was when the door opened.

### The frost guard

The sensor can stay warm while food elsewhere is too cold. So a frost guard shuts the coil's cover for as long as a food in the fridge is below its limit, or has a cell 1.5° below that.

| Dial | Usual limit | For five minutes after the door has been open |
|-|-|-|
| 1 | −1.5° | 0.5° |
| 2 | −0.5° | 1.5° |
| 3 | 1.25° | 2.5° |
| 4 to 7 | 1.5° | 2.5° |

From 3 up, it also acts if the frost that's already loose could take a food below the usual limit, even while no food is colder than the dial. That frost is the freezing air on the shelves and at the foot of the duct, and a light food needs more room for it than a heavy one.

The guard acts in an ordinary cycle too. While it acts with the door shut, the motor rests, and a line under the picture says that the coil is covered. It never touches the thermostat, so the sensor's lamp can be lit while the motor's is dark.

When the dial is turned up, a food that's still cold, or even frozen, keeps the old setting's limit wherever it's moved to, and warms in its own time beside a bare coil. It takes on each warmer setting's limit once it's half a degree clear of it. The old limits end three hours after the turn, even if the dial has gone up again since, and a food that's still cold then keeps the coil covered until it has warmed. For five minutes after the door has been open, every food has the new setting's limit.

### The room

The Room slider sets how warm the rest of the house is, from 15° to 30°, and it's at 21° whenever the page loads. The kitchen's air follows over an hour or two. "Start again with" keeps the setting, and starts with the room already that warm. Water, pickles and jam come off the rack at the slider's temperature.

While the room settles, its warmer air shows orange and its colder air blue, and then it's clear again. The mist inside the fridge, the coils and the heat view go by the temperature alone.

The cat leaves when her bed is 6° colder than she's used to, and comes back when it's within 2°. She's used to the warmest that it has been, up to the slider's setting, so the old air of a room that's warming doesn't disturb her.

### Food and packings

Food can stand on the shelves, the table or the floor, and dragging it back to the rack gets rid of it. The kitchen holds 48 foods. When one is moved, whatever stood on it falls or slides, and may stay wedged by one end. One that finds no room in the whole kitchen goes back to the rack. The soup comes hot. Each food's halo goes from green through yellow and red to violet, with its time spent above 8°C, and the "Heat" view shows warmth creeping through its cells.

A kept packing works wherever the four ready-made ones do. It has the kinds and places of the foods that stand in the fridge, even none, and starts with everything at the dial's temperature. The browser keeps up to six, and all its tabs share them. A name has 1 to 20 characters, and no two packings share an arrangement, or a name in any capitals. A side whose packing is deleted goes back to Weekly shop.

A packing that comes back damaged or impossible is left out, with a notice. It's erased when you dismiss that, or next keep or delete one. If the browser won't save, the page says so, and has the change until a reload.

### Gestures

A tap opens or shuts the door, and on a food it only shows the label. A finger is a tap while it stays within 10 pixels of where it came down. Once it has gone further, it's a drag until it lifts, even if it comes back. A mouse or a pen drags once it has moved by most of a cell.

The keyboard can do all that a pointer does. Tab to the picture, and the arrows move a ring, faster with Shift. Space or Enter takes hold and lets go.

A gesture is interrupted when the browser cancels a touch, or when the keyboard has hold and the picture loses the focus or is pressed. That's never a tap. A food is put down from where it was picked up, so it lands elsewhere if others have fallen into its place, and stays in the hand if there's no room anywhere. One that's just been taken from the rack goes back there. A dragged door or sensor stays where it has got to.

On a phone that's held sideways, the whole picture fits on the screen, with room beside it to scroll by.

### A trial

A side has a packing, a dial and a routine. That's 1 to 20 wide openings of 5 seconds to 30 minutes, with 5 seconds to 30 minutes shut between, all within the first hour. A single opening has no time shut between, so that field is off and doesn't count as a difference. Each side starts afresh with the room at 21°. "Watch" puts the slider back there, and plays the side until you take over the door or start again. Results stay until their side is changed, even through a run that's stopped.

- **The door's cost** is the motor's work beyond that of the same fridge left shut, plus half of the extra heat within its walls at the end.
- **Cost in all** is all of the motor's work, plus half of the heat gained within the walls since the start, or less half of the heat lost. Neither cost is ever less than nothing.
- **First to warm** is the first shelf whose air gets 3° above the dial at any time in the two hours, even with the door shut.
- **Cold again in** counts from the last shutting, and the recovery's five cold minutes have to end within the two hours.
- **Warmest food** names the level that the food's middle is in, and a tie goes to the higher.
- **Longest time above 8°C** is the most that any one food spent there in all, as its halo counts it.

The verdict goes by the door's cost if the packings and the dials are alike, and otherwise by the cost in all. That figure stands out in the table while there's a verdict. Costs that are under 3.0 Wh apart, as they're shown, are about the same. The verdict says which settings differ, and warns when more than one does. It warns of each side that wasn't cold again by the end, even the winner. It also warns of a motor that runs for more than 90 minutes of the two hours with the door left shut, since that side's door's cost says little.

### The chart and the latest openings

The chart has each shelf's air for the last hour. Each 20-second stretch is marked if the door was open, or the motor ran, at any time in it. The chart reaches 5° above the room's warmest setting since the last fresh start, and never less than 26°.

"Latest openings" records which shelf's air first rose 3°, how long the recovery took, and what the motor used. The fridge has recovered once every shelf has stayed no more than 2° above the dial for five minutes on end, with the door shut. "Cold again in" and "Motor used" count up to the start of those minutes. Until they have passed, the row's time ends in "…", and opening the door or starting again cuts it short. A recovery is given to the second, and so is an opening of under an hour. Opening and shutting the door while paused leaves no mark.

## The margins that were measured

**With the dial kept at 3 or above and the sensor in its usual place, no food has frozen** in any packing, room or rhythm that's been tried. None of these runs had food put in while the fridge ran.

- slow/repeated_openings.stet has 400 rhythms for the ready-made packings and 200 for one light food by itself, each for two hours in rooms at 15°, 21° and 30°. The coldest food stays 1.6° above freezing, or 1.4° with the room at 15°. With the dial at 2 and 1, the script allows −2° and −3°.
- slow/own_packings.stet draws 240 packings, half with a gap by the door plugged, each with its own rhythm, dial and room. The coldest food stays 1.3° above freezing, and the script fails under 1°.
- The tests have ten rhythms, twelve awkward packings whose door opens just as the guard acts, and eight hard cases.
- A search of about 1,200 runs on a quicker copy of the simulation, which isn't kept, worked toward the coldest food and got to 0.9°.

**A shelf's air dips by less than 10° in an opening, or 11.5° with the room at 30°.** The deepest dips in slow/repeated_openings.stet are 9.6° and 10.7°. To see one, open Crammed for ten minutes with the dial at 4, shut it for 800 seconds and open it again. Bottom's air falls from 7.1° to −0.5° in four minutes. A packing of your own may differ.

**A shut fridge settles to about the power that it used at first.** slow/left_shut.stet leaves each ready-made packing shut for a day. With the dial at 3 or 4, it uses at most 75 Wh in each four hours, and no halo grows except in Crammed. With the dial at 4, it uses at most 80 Wh with the room at 22°, and 95 at 30°. The script fails above 90 Wh, or 120 at 30°. Bottles settle too after a heatwave, or a turn from 3 to 4.

**Turning the dial up wastes no power, and frozen food then thaws.** In the three hours after a turn from 3 to 4, Bottles use at most 45 Wh and Weekly shop 50, and no food freezes. From 1 to 4, Bare uses at most 45 Wh, and from 1 to 2, Bottles use at most 60. No halo grows in Bare from 1 to 4, or in Weekly shop from 2 to 4. From six hours after the turn until a day after it, every food is above 1.4° in Weekly shop turned from 2 to 3, and above 0.8° in Bottles turned from 1 to 4 in a room at 30°.

## Its limits

### Of a trial

- **A packing that blocks the air can win just by staying warm,** and only the warning says so. Of 38 that were made by hand, 14 weren't cold again after ten minutes open, and all 14 cost less in all than Weekly shop. To see one, add a lettuce to Weekly shop, on the pickles and as far back as it goes.
- **"Cold again" doesn't mean that it stayed cold.** With that lettuce and a peek of 15 seconds, the fridge is cold again at once and earns no warning, though Top's air ends at 8.6°. "Warmest food" shows it. There's no warning of a shelf that's warm at the end, since one can end just over the line in an ordinary cycle.
- **A trial can't compare rooms,** since a side has no room of its own.
- **A trial takes a while,** since it plays four kitchens at once. That took 17 to 23 seconds in Chromium on four cores.
- **"Latest openings" isn't a fair comparison.** A row names the packing that was there when the door opened, and doesn't show the dial, the room, later changes to the food, or how long the fridge had run. Turning the dial from 4 to 7 as the door shuts takes Weekly shop's 13 minutes to 9. Bottles recover before Weekly shop from a fresh start, and at about the same time once each has run for two hours.

### Of the fridge

- **One food in the wrong place can keep the motor running.** A lone box of leftovers that plugs the gap between the Lower shelf and the door keeps the cold from the sensor. With the dial at 4 and the door shut, the motor then runs for 108 minutes of two hours.
- **A shut fridge may let food get warm** in a hot room, or in Crammed after some hours. With the dial at 4, Crammed's lettuce on Bottom passes 8° after about nine hours.
- **A well-stocked fridge ends up little colder at 3 than at 4,** since after some hours the frost guard acts for most of the time, and sets the pace.
- **"Frozen" goes by a food's mean,** which is the figure that the page shows. A cell at the edge can be 5° below zero for a while, and Crammed's top air goes below zero while the motor runs. With the dial at 1 or 2, whole foods may freeze even with the door shut.
- **Nothing is promised of a fooled thermostat.** The frost guard doesn't go by the sensor, but moved sensors have had far less trying than the usual one.
- **Air that a food or the door covers waits, as warm as it was,** even for hours after the room has changed, and comes out when it's uncovered.
- **Nothing turns to ice or melts,** and the fan and the lamp give no heat.

### Of the page

- **The cat only feels how cold her bed is.** With the room at 15° and the dial at 7, the air from Crammed isn't cold enough to move her. She may miss an opening just after the room is turned down. If it's turned down and straight back up while the clock runs, the draft from the house may move her.
- **The Room slider can send the cat back to bed in the fridge's cold air.** If it's turned down and back up while she's on the stool, she jumps down and stays down, though no air has changed.
- **A pot of soup can keep the cat out of bed for about two hours.** That happens if it stands on her bed for a minute while the room is warming from 21° to 30°.
- **Both sliders drop arrow keys that come within one frame.** Seven presses at once took the room from 21° to 23°. Presses that were 150 ms apart all counted.
- **The chart's top can forget a fresh start's warm room.** Pause, start again at 30° and set the room to 21°, and the chart reaches 26° and not 35°.
- **A very wide name overflows a narrow screen.** A packing that's named with twenty 🥬 makes the page 379 pixels wide on a screen of 320.
- **A packing may be named "Your own",** which is also what "Latest openings" calls one with no name. A name of one zero-width space is accepted too.
- **Food that's let go just outside the shut door may land inside.**
- **Only kept packings are saved.** A reload or a fresh start discards any other without asking, and a reload discards the latest openings, the two sides and their results too.

## The code

It's all in site/src, apart from the three scripts in slow/. Those take too long to be tests, and each says at its top how to run it.

| Where | What's there |
|-|-|
| rules/ | These are the ledger, the materials, the thermostat, the floor plan, the stacking, the packings and the routines. Start with ledger.stet, which keeps all heat in whole millijoules. |
| sim/ | kitchen.stet steps everything, and has the claims about a step and the controls. frost_guard.stet has what the guard remembers, and when and why it acts. They run as Wasm. |
| world.stet | This joins the kitchen to the hand, the door's timer, the chart's history, the journal of openings and the cat. It takes inputs and gives snapshots. gesture.stet tells a tap from a drag. |
| trial.stet | This plays a side in a kitchen of its own. ui/argument.stet runs it in workers, and ui/verdict.stet compares the two. |
| saving.stet | This writes and reads the kept packings. Their layout is recorded in saved/, at the project's top. |
| art/ | These draw a snapshot, in the order that scene.stet gives. |
| ui/ | These are the page's controls and instruments. |
| page_tests/ | These test the page, with a file for each subject. Start with helpers.tests. Other tests are beside the code that they check. |

The page uses Stet's look, icons, dialogs and data table. The notices about storage aren't widgets/toasts, since they show for just as long as they're true. The labels over the picture aren't widgets/tooltips, and dragging isn't extra/sortable, since both work on elements and the food is painted on a canvas. The choice of view isn't widgets/tabs, since it recolors one picture and has no panels. The picture's keys aren't widgets/shortcuts, which is for commands that work all over a page.
