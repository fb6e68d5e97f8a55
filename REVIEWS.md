# Reviews

## 2027-01-09, of 6e331cd

**Tried:** 400 packings made by random drags, with random rhythms and rooms, and a search from the coldest of them. Forty runs of 500 random gestures each. The four packings with the room's slider moved before an opening, and shut for six hours. In Chromium with real workers: stopping and rerunning a trial, the longest routines, odd numbers, odd names through a reload, and a screen 320 pixels wide. Nothing panicked, no kept packing was lost, and no proved rule failed. There was no real GPU or phone.

### Bugs, worst first

Each was seen on the page, unless it says otherwise.

**1. Food freezes with the dial at 3 or 4 and the sensor in its usual place.** It should stay above 0°. README.md allowed frozen food only at 1 or 2 or with a moved sensor, and the page says "the coil is covered so that food won't freeze".
- Pause, choose Bare, and put a jam at the very back of Bottom's floor. Keep that, and watch it as a side with the dial at 3 and five openings of 15 seconds, with 14 minutes shut between. After 74 minutes the jam reads **−0.1°**, while the frost guard's words show.
- With the dial at 4 and the room at 21°, keep the packing below, and start again with it. Open the door for 3 min 24 s in every 16 minutes. Just after the seventh opening, the cheese on the soup reads **−0.2°**. Off the page, a fuller packing reached −0.5°.

      {"name":"Own","foods":[{"kind":"milk","left":40,"bottom":53},{"kind":"soup","left":19,"bottom":68},{"kind":"cheese","left":19,"bottom":61},{"kind":"cheese","left":41,"bottom":43},{"kind":"water","left":33,"bottom":68},{"kind":"pizza","left":26,"bottom":53},{"kind":"lettuce","left":37,"bottom":68},{"kind":"soup","left":37,"bottom":62}]}

  That's how it's stored under "packings". It was made by moving food in the picture.
- The door needn't open. Set the room to 30° and the dial to 3, start again with Weekly shop, and put a lettuce on Top's cheese (left 38, bottom 19). It reads **0.0°** after 130 minutes. Off the page, a fresh start with that packing reaches −0.1° in 113 minutes.

**2. The room's slider sends the cat back to bed in the fridge's cold air.** Pause, start again with Weekly shop, press "Open for 10 min", play 15 minutes and pause. She's on the stool. Move the room to 15° and back to 21°. No air has changed, so she should stay there: the ticket has her come back "once it has gone", and README.md says that she doesn't go straight by the slider. She jumps down at once, and stays down. The same happens from 30° after 12 minutes, when she sleeps in thick blue mist.

**3. A pot of soup keeps the cat out of bed for two hours** (seen by stepping the world, off the page). Start again with Weekly shop at 21°, and move the room to 30°. Stand a soup on her bed for a minute, and take it back to the rack. The door never opens, so she should stay in bed. README.md says that the old air of a warming room doesn't disturb her. She leaves as the soup does, and is away for 135 minutes.

**4. The room's slider drops arrow keys that come within one frame.** Each press should move the room by a degree. Seven sent at once took it from 21° to 23°. With the processor slowed six times and the speed at 5×, ten at the pace of a held key took it from 15° to 21°. Ten at 150 ms apart all counted.

**5. The chart forgets a fresh start's warm room.** Pause, set the room to 30°, start again with Bare, and set it to 21°. Open the door and play. The chart should reach 35°, which is "5° above the warmest setting since the last fresh start". It reaches 26°. No line was flattened in the cases tried.

**6. A wide name overflows a phone.** At 320 pixels, keep a packing named with twenty 🥬. The page should still fit, as it does with twenty Ws. It grows to 379 pixels.

### For the owner to decide

- **In a hot room, a fridge that's never opened lets food get warm.** With the room at 30° and the dial at 4, in six hours shut, some food spends 113 minutes above 8° in Bare, 119 in Weekly shop and 198 in Crammed. At 21° none does. A household could blame the door for those halos.
- **"Watch" puts the room back to 21°,** and a trial ignores the slider, so the argument can't be settled for a heatwave. README.md says so.
- **The cat may ignore an opening just after the room is turned down.** From 30° to 15° she ignored ten minutes open in all four packings, and from 21° to 15° in Crammed.
- **A packing can be named "Your own",** which is what "Latest openings" calls one with no name, so their rows look alike. A name of one zero-width space is accepted too.

### What's called proved

These six slips, made together in a scratch copy, left all 244 claims proved. README.md now says that they aren't covered. A food is stocked 5° too warm. A new kitchen has only its packing's first three foods. Any two packings with as many foods count as alike. A food counts as supported by anything that's level with its foot. A food's coldest cell is taken to be its last. Moving the sensor ends the frost guard's five wary minutes.
