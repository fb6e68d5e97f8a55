# Leave the Fridge Open

A cutaway kitchen in the browser, written in Stet and drawn by WebGPU. Open the fridge, and its cold air pours over the sill and across the floor while warm air curls in above. Each second is a minute on the kitchen's clock.

- **Swing the door** by tapping or dragging it. It can be left ajar. While it's open, the fan stops and a cover shuts around the cooling coil. The motor still obeys the thermostat, but chills only the coil, so every shelf warms.
- **Keep opening it,** and the sensor stays warm, so the motor never rests. A frost guard then shuts the coil's cover, for as long as a food in the fridge is below 1.5° or has a cell below 0°. Both limits fall a degree for each that the dial is below 4.
- **Drag food** from the rack onto the shelves, the table or the floor, and back to the rack to be rid of it. The soup comes hot. Each item's halo goes from green through yellow and red to violet, with its time spent above 8°C.
- **Settle the argument.** Choose a packing and open the door for ten minutes. A table records which shelf warmed first, how long the recovery took, and what the motor used. The fridge has recovered once every shelf has stayed no more than 2° above the dial for five minutes on end, with the door shut. "Cold again in" and "Motor used" count up to the start of those five minutes. Until they have passed, the row's time ends in "…", and opening the door or repacking cuts it short.
- **Fool the thermostat** by dragging its round sensor into the milk, or beside the soup.
- **Switch to the heat view** to watch warmth creep through each food's cells. Drag the air to stir it, and keep an eye on the cat.

It's a toy. It's a flat slice, and its sizes and materials are tuned so that things happen while you watch. So compare its figures with each other, and don't take them for a real fridge's, or as advice on food safety. Nothing freezes or thaws, and the fan and the lamp give no heat.

    stet run      # serves it at http://127.0.0.1:8080
    stet prove    # proves the claims
    stet test     # runs the tests, which need Chromium

## Its rules

Heat is kept in whole millijoules, in a ledger that other code can only change through a few methods.

**Every unit of heat taken from inside comes out at the rear coil, along with the motor's own.**
- Proved: whatever the motor takes from the cooling coil, the rear coil gains exactly that and the motor's work, and no other cell changes. The heat in all the cells always equals what things brought in with them, less what they took away, plus the motor's work, less what went to the rest of the house. The motor's three running totals always add up.
- Only tested: that one coil is inside the fridge and the other behind it, and the figures on the page.

**The thermostat switches only on its sensor's reading.**
- Proved: in each step it turns on if the sensor reads more than 1.5° above the dial, turns off if it reads more than 1.5° below, and otherwise stays as it was. Turning the dial switches nothing by itself. The motor runs in just those steps when it's on, and the compiler checks that nothing but a step gives it a reading or pumps any heat. Choosing a packing makes a new kitchen, whose thermostat starts off.
- Only tested: that the sensor reads the place where it's been put.

**Food never moves heat faster than its material allows.**
- Proved: heat passes between two touching cells from the warmer to the colder, at the rate of the poorer conductor, and conduction happens once in a step. In it, no cell gains or loses more than its own material allows through its contacts. The wind, the motor and the house can't change a food's cell at all.
- Only tested: that a food's cell has at most four contacts, with none listed twice, and that a food keeps its own cells when it's moved.

**An open door never makes the fridge a freezer.** From a fresh start, no shelf's air falls more than a degree while the door stays open.
- Only tested: in each packing, two hours wide open or ajar warm the shelves from the top down, going by when each has risen 3° with the dial at 4. With dials, angles and sensors drawn at random, nothing but the covered coil gets colder than the coldest thing was when the door opened.

**The table never calls the fridge cold again at a moment after which a shelf goes over the line within five minutes.**
- Only tested: the row agrees at every second with a plain search of generated readings, and gives its time to the second.

Two smaller things are proved. A halo never counts down, and counts just the steps for which it's given a temperature above 8°C. A landing place that's found for a food overlaps nothing and has something under its middle. That each food's halo gets its temperature, and that piles stay tidy as they're rearranged, are only tested.

Nothing about how the air moves is proved. Tests check that cold air sinks, that it doesn't pass through walls, that the wind makes no new extremes of temperature, that the shelves warm from the top down, and that the four packings recover in a certain order. Other tests look in the picture for the fridge, both mists, the motes, food, halos, coils, the sensor, the heat view and the cat, and read the page's figures. They check that each food in each packing shows its own halo on all four sides in both views, and that the shelves' labels cover no food. They use a software GPU, and it hasn't been run on a real one.

## The code

It's all in site/src.

| | |
|-|-|
| rules/ | The ledger, the materials, the thermostat, the floor plan and the stacking, all in whole numbers. Start with ledger.stet. |
| sim/ | The wind, and kitchen.stet, which steps everything. It runs as Wasm. |
| world.stet | The kitchen with the hand, the journal of openings and the cat. It takes inputs and gives snapshots. |
| art/ | Draws a snapshot. scene.stet has the order. |
| ui/ | The page's controls and instruments. |

The page uses Stet's look, icons and data table. The labels over the picture aren't widgets/tooltips, and dragging isn't extra/sortable, since both work on elements and the food is painted on a canvas. The choice of view isn't widgets/tabs, since it recolors one picture and has no panels. Food and the sensor can only be moved with a pointer, though the door, the packings and the dial also work from the keyboard.
