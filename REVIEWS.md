# Reviews

## 2027-01-08, at 9c410e3

I played the built page in Chromium, with keys, a mouse and touch. About 1,200 random offers, retries, reloads and changes of crossing, on the named crossings and on one walk's seed, all matched a separate model of the places, pulses, struck-out hands, counts, oil and results. I also tried the offers in the first six of the ticket's cases, two tabs, going back to the page, storage that's really full, damaged and huge saves, a walk of 100,000 refusals, 1,000 results, double presses, and windows from 320 by 320 to 2560 by 500. I found no fault in the bargaining, the marks or the oil. I didn't try sound or a screen reader.

### Bugs, worst first

Each begins in a browser with nothing saved. To fill the storage, I wrote a junk key to localStorage until no more would fit, and to make room I removed it.

**1. After one failed save and another tab's save, a tab's later results are lost without warning, though there's room.**

- Input: in tab A, fill the storage and cross A Hand Under Cloth (3, 1, 4, 2). Dismiss the notice, and make room. Open tab B, cross A Hand Under Cloth there, and close it. In A, cross The Greedy Wall (2, 1, 3, 4) and Tea Sellers' Row (3, 1, 3, 4, 3, 1). Reload.
- Right: the list has all three results. The last two were played when the browser could save, and README.md says that two tabs keep each other's results and that no best result is ever lost.
- Seen: only A Hand Under Cloth has a result. There was no notice at either later gate. If B crosses another crossing instead, A's list doesn't show that result either.
- The best walk goes the same way. Reach a walk's first gate in A while the storage is full, make room, and count one gate in B. Then play on to 2 gates in A. Its list says "best 2 gates", and after a reload, "best 1 gate".

**2. Choosing the open crossing again doesn't take up another tab's later play, if that tab reached the gate.** This one is small.

- Input: in tab A, offer 4 and 3 in A Hand Under Cloth. Open tab B, and offer 1, 4 and 2, which finishes it. In A, choose A Hand Under Cloth from the list.
- Right: a fresh crossing. README.md says that the tab that moved last wins, and that the other shows its own play "until you reload it or choose that crossing again".
- Seen: A stays at steps 3 and 2, on play that's no longer kept. A look at The Greedy Wall and back then wipes it.

**3. After R, the dotted leap isn't the one under the pointer.** This one is small too.

- Input: in A Hand Under Cloth, click "Take 1", and rest the mouse on "Take 3". Press R, and move the mouse a little within that hand.
- Right: the dotted leap is Take 3's, which a click would offer. README.md says that it's "the one under the pointer".
- Seen: it's Take 1's. If no hand has the focus, there's no dotted leap at all.

### For the owner to decide

I saw each of these too. README.md allows them, but they could hurt a player.

- **One move while the storage is full erases the saved walk, and there's no notice of it.** With 13 drops on try 2, I filled the storage, made one leap and reloaded, and got a new walk with 15. The older save is dropped on purpose, so that no drop comes back. Should the player be told?
- **A result that couldn't be saved waits for the next gate, even once there's room.** I crossed A Hand Under Cloth while full, made room, made two leaps in The Greedy Wall and reloaded. The leaps were kept, and the result was gone. That failure does get a notice, which at 640 by 560 covers "Next crossing" until it's dismissed.
- **One offer in a forgotten tab replaces all of another's play on that crossing.** With two tabs open on A Hand Under Cloth, I played to try 2 in one, and offered 4 in the other. That left try 1, and only that offer's marks. Should such a tab catch up, as it does on the walk?
- **Two tabs that arrive at once lose one result.** It happened every time with no delay, 3 times in 5 at 10 ms apart, and never at 30 ms or more. One person is unlikely to manage that.
- **Ties** are still an open question in README.md. In The Water Troughs, offer 2: step 4 is left bare, which tells you for free that it's footing.

## 2027-01-08, at 5180260

The code is the same as in the review above, so I looked where that one didn't, and didn't try its bugs again. In Chromium, I found no fault in these:

- **The picture.** I made about 270 offers by tapping the numbered steps, at six phone and tablet sizes, with and without the whole-crossing view. Before each, the crosses, stains, handprint and traveler that were drawn matched a separate model.
- **Older saves.** 45 saves that I played in two earlier builds came back with the same places, counts and oil, though the new crosses stranded none of them. A result from before crossings were kept came back too.
- **The crossings.** By a separate count, each of 2,300 drawn ones has its length and one way across, and the first 400 numbered ones can be made. A saved walk of 499 gates opens in about two seconds.
- **The rest.** When each sound and vibration starts, muting across tabs, the names and descriptions that a screen reader is given, forbidden storage, two fingers, a drag that ends on a hand, a tap outside a dialog, and a window that shrinks to 1 by 1 and back. I didn't listen, or use a real screen reader or phone.

### Bugs, worst first

Each begins in a browser with nothing saved.

**1. If the browser's graphics restart, your whole path vanishes, and doesn't come back.** A browser does that after a driver's reset, for one. I forced it with DevTools' `Browser.crashGpuProcess`, in a Chromium started with `--enable-gpu --enable-gpu-rasterization --ignore-gpu-blocklist --use-gl=angle --use-angle=swiftshader --enable-unsafe-swiftshader`, so that its canvas was accelerated.

- Input: in A Hand Under Cloth, offer 4 and 3. Restart the graphics, and wait for the canvas's `contextrestored`.
- Right: the picture comes back. README.md says that walls and roofs are at the steps that hold you, and you can't plan a crossing without them.
- Seen: the walls, roofs, gate, camels, land, sky and the leap's paint are gone, with no word of why. You stand on black with the four numbers, and the shawl smears as it drifts. The game still takes moves. After R, choosing that crossing again and resizing the window, only the sky is back. Opening another crossing mends it, and no play is lost.

**2. An unhurried double click on a numbered step is two offers, and burns two drops.**

- Input: on a new Lantern Walk, double-click a numbered step that they'll refuse, with 350 or 400 ms between the clicks. The browser is told that it's a double click, as it would be within Windows' usual 500 ms. I used step 4 of the walk with seed 5.
- Right: one refusal, and 14 drops. That's what the same double click does on "Take 4", and stage.tests says that "a double click on a numbered step is one offer".
- Seen: 13 drops. At 250 ms it's 14. In A Hand Under Cloth, such a double click on step 4 counts two refusals.

**3. In a light high-contrast theme, the five buttons at the top can hardly be seen.** This one is small.

- Input: emulate `forced-colors: active` with `prefers-color-scheme: light`, and open The Lantern Walk or The Last Lamp.
- Right: the buttons can be seen, as the words can. They're the only way to the list, to muting and to "How to play".
- Seen: their icons and borders are black on the night sky, with nothing behind them. A dark theme makes them white.

### For the owner to decide

- **A tab that catches up on the walk doesn't say so if it finds you fallen, or the lantern out.** With two tabs at the start of seed 5's walk, after an offer of 4, I offered 2 in one, and fell. In the other I offered 3, which lands us both, and was told only "They landed, and you woke a camel." In the dark it gave the other tab's "Agreed. You took 3…". README.md promises no words for catching up, but these read as the answer to the offer that wasn't made. Should it always say that it caught up?
