# Reviews

## 2027-01-09, of 6e331cd

**Tried:** 400 packings made by random drags, with random rhythms and rooms, and a search from the coldest of them. Forty runs of 500 random gestures each. The four packings with the room's slider moved before an opening, and shut for six hours. In Chromium with real workers: stopping and rerunning a trial, the longest routines, odd numbers, odd names through a reload, and a screen 320 pixels wide. Nothing panicked, no kept packing was lost, and no proved rule failed. There was no real GPU or phone.

### Bugs, worst first

Each was seen on the page, unless it says otherwise.

**1. Food freezes with the dial at 3 or 4 and the sensor in its usual place.** It should stay above 0°. README.md allowed frozen food only at 1 or 2 or with a moved sensor, and the page says "the coil is covered so that food won't freeze".
- Pause, choose Bare, and put a jam at the very back of Bottom's floor. Keep that, and watch it as a side with the dial at 3 and five openings of 15 seconds, with 14 minutes shut between. After 74 minutes the jam reads **−0.1°**, while the frost guard's words show.
- With the dial at 4 and the room at 21°, keep the packing below, and start again with it. Open the door for 3 min 24 s in every 16 minutes. Just after the seventh opening, the cheese on the soup reads **−0.2°**. Off the page, a fuller packing reached −0.5°.

      {"name":"Own","foods":[{"kind":"milk","left":40,"bottom":53},{"kind":"soup","left":19,"bottom":68},{"kind":"cheese","left":19,"bottom":61},{"kind":"cheese","left":41,"bottom":43},{"kind":"water","left":33,"bottom":68},{"kind":"pizza","left":26,"bottom":53},{"kind":"lettuce","left":37,"bottom":68},{"kind":"soup","left":37,"bottom":62}]}

  That's how it's stored under "packings". It was made by moving food in the picture.
- The door needn't open. Set the room to 30° and the dial to 3, start again with Weekly shop, and put a lettuce on Top's cheese (left 38, bottom 19). It reads **0.0°** after 130 minutes. Off the page, a fresh start with that packing reaches −0.1° in 113 minutes.

**2. The room's slider sends the cat back to bed in the fridge's cold air.** Pause, start again with Weekly shop, press "Open for 10 min", play 15 minutes and pause. She's on the stool. Move the room to 15° and back to 21°. No air has changed, so she should stay there: the ticket has her come back "once it has gone", and README.md says that she doesn't go straight by the slider. She jumps down at once, and stays down. The same happens from 30° after 12 minutes, when she sleeps in thick blue mist.

**3. A pot of soup keeps the cat out of bed for two hours** (seen by stepping the world, off the page). Start again with Weekly shop at 21°, and move the room to 30°. Stand a soup on her bed for a minute, and take it back to the rack. The door never opens, so she should stay in bed. README.md says that the old air of a warming room doesn't disturb her. She leaves as the soup does, and is away for 135 minutes.

**4. The room's slider drops arrow keys that come within one frame.** Each press should move the room by a degree. Seven sent at once took it from 21° to 23°. With the processor slowed six times and the speed at 5×, ten at the pace of a held key took it from 15° to 21°. Ten at 150 ms apart all counted.

**5. The chart forgets a fresh start's warm room.** Pause, set the room to 30°, start again with Bare, and set it to 21°. Open the door and play. The chart should reach 35°, which is "5° above the warmest setting since the last fresh start". It reaches 26°. No line was flattened in the cases tried.

**6. A wide name overflows a phone.** At 320 pixels, keep a packing named with twenty 🥬. The page should still fit, as it does with twenty Ws. It grows to 379 pixels.

### For the owner to decide

- **In a hot room, a fridge that's never opened lets food get warm.** With the room at 30° and the dial at 4, in six hours shut, some food spends 113 minutes above 8° in Bare, 119 in Weekly shop and 198 in Crammed. At 21° none does. A household could blame the door for those halos.
- **"Watch" puts the room back to 21°,** and a trial ignores the slider, so the argument can't be settled for a heatwave. README.md says so.
- **The cat may ignore an opening just after the room is turned down.** From 30° to 15° she ignored ten minutes open in all four packings, and from 21° to 15° in Crammed.
- **A packing can be named "Your own",** which is what "Latest openings" calls one with no name, so their rows look alike. A name of one zero-width space is accepted too.

### What's called proved

These six slips, made together in a scratch copy, left all 244 claims proved. README.md now says that they aren't covered. A food is stocked 5° too warm. A new kitchen has only its packing's first three foods. Any two packings with as many foods count as alike. A food counts as supported by anything that's level with its foot. A food's coldest cell is taken to be its last. Moving the sensor ends the frost guard's five wary minutes.

## 2027-01-09, of 375de40

The code is as it was in the last review, so its bugs stand. This one looked at longer runs, touch screens and failures.

**Tried:** the four packings left shut for 12 to 37 kitchen hours, which is as many minutes at 1×, with the dial or the room changed partway. 450 trial sides, in which more or longer openings never cost 3 Wh less. Hard stirring and a slammed door, which never upset the air. In Chromium: touch on six sizes of phone, two tabs, storage that's full or blocked, a trial with no connection or no Wasm, and many stopped runs. Nothing panicked, no kept packing was lost, and no proved rule failed. The phones were emulated, and the GPU was in software.

### Bugs, worst first

Each was seen on the built page. In the first two, the door is never opened and the sensor is in its usual place. Times are on the kitchen's clock.

**1. After the dial is turned up, food can stay frozen and the motor never rests.** README.md says that the fridge "drifts to the warmer setting", and that a cold food "warms in its own time". The ticket "a warmer dial shouldn't cost more" was about this, but its cases turn the dial after three hours at 21°.
- Set the room to 30° and the dial to 1, and start again with Bottles. After three hours, turn the dial to 4. The water at the back of Top reads −1.5° then, and still reads **−1.5° a day later**. The motor runs for all 24 hours.
- With the room at 21° and the dial at 3, start again with Bottles. After eight hours, turn the dial to 4. The motor uses **264 Wh in each three hours**, which is all that it can, for the nine that I watched. That water stays under 1°. A fridge that was at 4 all along uses 31 Wh in the first three of them. Off the page, it's the same a day later, though a turn after seven hours does settle.
- Off the page, at 21°, turning from 2 to 3 after six hours leaves food that still goes below zero a day later: −0.8° in Weekly shop, and −0.5° in Bottles.

**2. With the dial at 4, a ready-made packing can come to waste most of its power.** A shut fridge should settle to about what it used at first. README.md has the guard act "now and then in an ordinary cycle". At 4, it only warns of a motor that hardly rests for a misplaced food or a hot room.
- Start again with Weekly shop, with everything as the page loads. In each four hours, the motor uses 62, 49, **129 and 151 Wh**. In the last four, the frost guard's words show for 206 minutes of the 240. Off the page it goes on to 170 Wh, where the dial at 5 uses 47.
- Set the room to 22°, and start again with Bottles. From the ninth hour to the twelfth, the motor uses **264 Wh**. At 21° it uses about 35.
- Set the room to 30°, start again with Bottles, and put the room back to 21° after six hours. The motor still uses 264 Wh in each three hours, nine hours after the heatwave.

**3. On a phone that's held sideways, "Watch" leaves no way to scroll.** At 844 × 390, press "Watch A". The picture is 572 pixels tall and fills the screen, with the Top shelf and the top of the rack out of sight. No swipe moves the page, up or down, even at its edges. So the controls and the results can't be reached without turning the phone or reloading. The ticket for the trial asks that it work on a phone. It's the same at 667 × 375 and 800 × 360, and fine at 932 × 430.

**4. On a phone, a tap that slips by three pixels is a drag.** At 390 × 844, pause and start again with Weekly shop. Touch the door, move 3 pixels down, and let go. It should open, as it does after 2 pixels, and it stays shut. Touch the pizza near its right end, move 3 pixels right, and let go. "A tap only shows its label", but the jam falls off, the pizza ends up four cells along, and the packing is no longer Weekly shop. A real phone's browser may hide so small a slip from the page, so try it on one.

The last review's bug 4 is in the thermostat's slider too. Three right arrows at once took it from 4° to 5°.

### For the owner to decide

- **At 21° and dial 4, Crammed lets a food get warm with the door never opened.** The lettuce on Bottom passes 8° after about 11 hours, and stays there. At 16 hours it reads "4 h 03 spent warm". The last review saw this only in a hot room, since it stopped at six hours.
- **The door lets out air from hours ago.** Start again at 30°, set the room to 15°, and open the door four hours later. A door-sized slab of 30° air appears, and rises in red through the heat view of a 15° kitchen. Off the page, Bottles then warms first on Upper, and on Top if the room was always at 15°. README.md says that covered air waits, but it shows more now that the room can change.
- **Food that's let go in the room can jump through the shut door.** In Bare, let go of a jam level with Top and two cells clear of the door. It lands on Top, and not on the floor.
