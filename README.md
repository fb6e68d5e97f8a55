# Leave the Fridge Open

A cutaway kitchen in the browser, written in Stet and drawn by WebGPU. Open the fridge, and its cold air pours over the sill and across the floor while warm air curls in above. Each second is a minute on the kitchen's clock.

- **Swing the door** by tapping or dragging it. It can be left ajar. While it's open, the fan stops and a cover shuts around the cooling coil. The motor still obeys the thermostat, but chills only the coil, so from a fresh start every shelf warms. If the motor has been running, the cold air that's already around the coil drains out first, and a shelf's air can dip by nearly 10° before it warms.
- **Keep opening it,** and the sensor stays warm, so the motor never rests. A frost guard then shuts the coil's cover, for as long as a food in the fridge is below 1.5° or has a cell below 0°. Both limits fall a degree for each that the dial is below 4.
- **Drag food** from the rack onto the shelves, the table or the floor, and back to the rack to be rid of it. The soup comes hot. Each item's halo goes from green through yellow and red to violet, with its time spent above 8°C.
- **Settle the argument.** Choose a packing and open the door for ten minutes. A table records which shelf warmed first, how long the recovery took, and what the motor used. The fridge has recovered once every shelf has stayed no more than 2° above the dial for five minutes on end, with the door shut. "Cold again in" and "Motor used" count up to the start of those five minutes. Until they have passed, the row's time ends in "…", and opening the door or repacking cuts it short.
- **Fool the thermostat** by dragging its round sensor into the milk, or beside the soup.
- **Switch to the heat view** to watch warmth creep through each food's cells. Drag the air to stir it, and keep an eye on the cat.

It's a toy. It's a flat slice, and its sizes and materials are tuned so that things happen while you watch. So compare its figures with each other, and don't take them for a real fridge's, or as advice on food safety. Nothing freezes or thaws, and the fan and the lamp give no heat.

    stet run      # serves it at http://127.0.0.1:8080
    stet prove    # proves the claims
    stet test     # runs the tests, which need Chromium

## Its rules

**A question for the owner: is the frost guard welcome?** The spec doesn't ask for one. Without it, a minute open in every six took the weekly shop's cheese to −4.7° with the dial at 4, and a coil too mild to do that left the motor running nearly all the time. The guard never touches the thermostat or the motor. But it also stops a fooled thermostat from freezing the food, and it sometimes covers the coil for a while in an ordinary cycle.

Heat is kept in whole millijoules, in a ledger that other code can only change through a few methods. The proofs are about calls that return, so they don't rule out a panic, and they stop short of what the page draws.

**Every unit of heat taken from inside comes out at the rear coil, along with the motor's own.**
- Proved: in a step with the thermostat on, the motor does 88 joules of work. Whatever the cooling coil loses to it, the rear coil gains exactly that and the work, the running totals grow by just those amounts, and no other cell changes. Heat is then conducted once, and after that only air changes. One coil is inside the fridge and the other behind it, and the rest of the house takes no heat straight from the fridge.
- Proved: the heat in all the cells always equals what things brought in with them, less what they took away, plus the motor's work, less what went to the rest of the house.
- Only tested: that the motor takes enough to keep the fridge cold, and the figures on the page.

**The thermostat switches only on its sensor's reading.**
- Proved: in each step it turns on if the sensor reads more than 1.5° above the dial, turns off if it reads more than 1.5° below, and otherwise stays as it was. The motor runs in just those steps when it's on. The reading is the temperature of the very cell at the sensor's place, whether that's air, a fitting or part of a food that stands there.
- Proved: no control switches it, be that the door, the dial, the sensor, a draft or moving food, and the compiler checks that nothing but a step gives it a reading. Only choosing a packing makes a new kitchen, whose thermostat starts afresh.
- Only tested: that the pointer puts the sensor where it points.

**Food never moves heat faster than its material allows.**
- Proved: heat passes between two touching cells from the warmer to the colder, at the rate of the poorer conductor. A food's cell is made of that food's material, and has at most four contacts, whatever has been done with the door, the cover and the food. So in a whole step, it gains or loses no more than its material lets through four sides, at the widest gap in temperature between it and what it touches.
- Proved: no control changes the heat in any cell, except that fetching a food fills a slot that no other food has. A food that's moved keeps its own cells. The compiler checks that nothing but a step moves heat.
- Only tested: that the contacts are just the cells that are side by side, with none listed twice. They're compared with a plain search, with the door shut, ajar and open, the coil covered and bare, and food moved, removed and held.

**An open door never makes the fridge a freezer.** From a fresh start, no shelf's air falls more than a degree while the door stays open. In a later opening it may dip, but with the dial at 4 or above, no food's temperature falls to 0°, however often the door is opened.
- Proved: a covered coil touches nothing. It's covered while the door is open, and with the dial at 4 or above, while any food in the fridge is at 0° or below. That the frost guard acts soon enough is only tested.
- Only tested: in each packing, two hours wide open or ajar warm the shelves from the top down, going by when each has risen 3° with the dial at 4. With dials, angles and sensors drawn at random, and in repeated openings, nothing but the covered coil gets colder than the coldest thing was when the door opened.
- Only tested: repeated openings of the four packings, with the sensor in its usual place. The tests have seven rhythms, and slow/repeated_openings.stet has 400 more, of two hours each. With the dial at 4 or above, the coldest food in them stays about half a degree above freezing. That's the mean of its cells, as the page shows it, and a cell at its edge can be some degrees below zero for a while. Below 4 on the dial, the limit falls a degree for each degree, as the coldest settings freeze food even with the door shut.
- The dip was measured, and isn't proved. In Crammed with the dial at 4, open the door for ten minutes, shut it for 800 seconds and open it again: Bottom's air falls from 7.1° to −0.5° in four minutes, and then warms. The deepest dip found is 9.9°, from 9.5° to −0.3°, in the seventh such opening with the dial at 7. The tests fail at 10°. A packing of your own may differ.

**The table never calls the fridge cold again at a moment after which a shelf goes over the line within five minutes.**
- Proved: the journal gets one reading of the kitchen after each step. A row that's still under way is marked as recovered just when the readings since the door shut have five minutes on end with every shelf under the line or on it. Its time and its motor's work are those at the start of the first such spell, and it never changes again. Opening the door or repacking before then cuts it short.
- Only tested: that a shelf's reading is the mean of its air, which shelf warmed first, how long the door was open, and that the table shows a row's time to the second.

Some smaller things are proved. In each step, each food's halo counts a second if that food's own temperature is above 8°C, and no control changes a halo. No two standing foods overlap. A landing place that's found for a food overlaps nothing and has something under its middle. That a food's temperature is the mean of its cells, that its halo is drawn in the right color, and that nothing is left floating or lost as piles are rearranged, are only tested.

Nothing about how the air moves is proved. Tests check that cold air sinks, that it doesn't pass through walls, that the wind makes no new extremes of temperature, that the shelves warm from the top down, and that the four packings recover in a certain order. Other tests look in the picture for the fridge, both mists, the motes, food, halos, coils, the sensor, the heat view and the cat, and read the page's figures. They check that each food in each packing shows its own halo on all four sides in both views, and that the shelves' labels cover no food. They use a software GPU, and it hasn't been run on a real one.

## The code

It's all in site/src.

| | |
|-|-|
| rules/ | The ledger, the materials, the thermostat, the frost guard, the floor plan and the stacking, all in whole numbers. Start with ledger.stet. |
| sim/ | The wind, the layout, and kitchen.stet, which steps everything and has the claims about a step and the controls. It runs as Wasm. |
| world.stet | The kitchen with the hand, the journal of openings and the cat. It takes inputs and gives snapshots. |
| art/ | Draws a snapshot. scene.stet has the order. |
| ui/ | The page's controls and instruments. |

The page uses Stet's look, icons and data table. The labels over the picture aren't widgets/tooltips, and dragging isn't extra/sortable, since both work on elements and the food is painted on a canvas. The choice of view isn't widgets/tabs, since it recolors one picture and has no panels. Food and the sensor can only be moved with a pointer, though the door, the packings and the dial also work from the keyboard.
