# Five Fingers Between Us

A platform game in Hargeisa's camel market at dusk. Each leap shares five fingers of distance between you and a partner whose path is hidden behind a shawl. You make an offer, and they clasp it or squeeze back another, as pulses in the cloth. There are eight crossings from sunset to nightfall, and then as many night crossings as you like. On the Lantern Walk, every answer matters.

It's a web page that draws on a 2D canvas, written in Stet. Stet's pages are experimental, and this one has only been tried in Chromium.

    stet run --watch    # serves it, and needs Node 22.15 or later
    stet prove          # proves the rules
    stet test --scripts # runs the tests, which need Chromium, and the scripts, which need Python 3

## Playing

Choose one of the four hands, click a numbered step, or press 1 to 4. Whatever the browser counts as a double click is one offer, and so is a quick double tap. The arrow keys aim, and Enter then offers. The dotted leap is the one under the pointer, or else the one that Enter would offer. After R, though, the hand under the mouse isn't dotted until the mouse leaves it and comes back. R goes back to the start. V shows the whole crossing, in rows with numbered steps if the window is tall enough to gain by that, and a drag looks along it.

On the shawl, the handprint is where your partner stands, an indigo stain is footing that you've felt, and a red cross is a gap. A refusal's words say that yours is the rest of the five, but never the number. The browser keeps your fewest tries at each crossing, and each crossing that's under way.

The brief left these open:

- Both of you always leap, so a share is from one to four.
- Your partner can't see your path, and will agree to a leap that drops you.
- They counter with the leap closest to your offer that they can land, or the shorter if two are as close.
- The two paths are the same length, and you have to land at the gate on the same leap. So what you take early, you have to give back.
- A retry keeps what you've felt, until the last leap is agreed. After that it starts the crossing afresh.
- Heights are only for the eye, and an offer that's made in the air is ignored.
- Greed may sometimes get across at night, so every night crossing stays as it's laid.
- There will be no ninth named crossing ahead of the night ones, and each result stays with the crossing that it was made on.

## What a counteroffer crosses out

When they squeeze back, look at their four landings, from one to four steps ahead of them. The one that they ask for gets a stain, and the one that you offered gets a cross. So does each other landing that they'd have asked for first: any that's closer to the one that you offered, or as close and shorter.

- A tie is an offer of 3 that's answered with one pulse, or of 2 with two. It leaves the longer landing as it was, whether that's a gap or footing.
- The offered landing's cross appears at once, and the others with the last pulse.
- They're crosses like any other. They strike out their hands, count toward being stranded, and outlast a retry. A struck-out hand can still be offered, at the usual cost.
- A refusal counts once and burns one drop, however many steps it crosses out.
- Play that was saved under an earlier rule for crosses comes back with the same places, counts and oil, and the marks of this rule. That holds even if it went on bargaining where those marks now strand you.

## The Lantern Walk

A walk is a chain of crossings, newly drawn for each walk: 4 leaps, then 6, 8, 10, and 12 from there on. Each has exactly one way across, and at a third or more of that way's leaps, some wrong offer would also land you both. It heads the list, and The Last Lamp's gate offers it too. The named and night crossings have no lantern.

- You set out with 15 drops of oil. Each refusal burns 1, even a repeated one. Each retry that counts as a try burns 2, or the last drop. Nothing else burns any.
- When a last leap is agreed with the lantern lit, that gate counts, and adds 3 drops, up to 15. A retry at a gate does nothing. "Next crossing" goes on with the same oil, a clean cloth and new counts.
- At 0 the lantern is out for good, and "New walk" is offered. You may finish that crossing in the dark. Its gate counts nothing, adds nothing, and ends the walk.
- Your best is the most gates counted in one walk, and is saved as each counts. A best under 1 is none.
- A walk is under way from its first answered offer until it ends or "New walk" replaces it. It's kept as a crossing is, and one that can't be read, or that play couldn't reach, starts afresh.
- All tabs share one walk. A tab that's behind catches up instead of making its move. It only says so if it finds you bargaining, with the lantern lit.

The ticket left these open:

- "Next crossing" and "New walk" are moves too, so a tab that's behind can't skip a crossing or replace a newer walk. It shows its own play until you move or choose the walk again.
- A walk is saved as soon as it's drawn, so every tab and every visit has the same first crossing. Choosing a walk that has ended draws a new one, unless you're looking at its last gate.
- If the browser refuses to save a move, the walk's older save is dropped, since a reload would otherwise give drops back. The walk then lasts for that tab's visit.
- If a walk's save is damaged or cleared while it's open, the next move finds it started afresh.
- A gate's drops are yours once the leap is agreed, and are shown as you land.

## What's kept

- A crossing is under way from its first answered offer until its last leap is agreed. After that, only its result is kept. Any number can be under way, and the list says which.
- Coming back finds it just as you left it, even fallen or stranded, and counts nothing. A leap that was in the air has landed, and nothing is played out or sounded again. The last answer's words stay, and so do the prints of its pulses.
- The page opens on the crossing where you last made an offer, if that's still under way, and otherwise on the first uncrossed one. An offer that gets no answer doesn't count. A retry from the title begins the game, so that you see what it cost.
- Two tabs keep each other's results, and each other's play on different crossings. On the same crossing, the tab that moved last wins. The other goes on showing its own play, until you reload it or choose that crossing again. Choosing it again doesn't take up play that reached the gate. Otherwise, choosing the crossing that's open changes nothing, even at the gate.
- A kept crossing that can't be read, or that would break a rule of the game, starts afresh. A result under 1 counts as none. Neither takes anything else with it, so the list has every crossing that has a result or is under way.
- If the browser won't save, the game still plays, and keeps your crossings until the page is closed or reloaded. Once there's room, that tab's next gate saves each result and best walk that it couldn't save before, and a move on the walk saves the best walk too. Other tabs' results stay and are listed meanwhile, and the better of two stands.

Saved play can still be lost in these ways:

- One move on the walk while the storage is full erases the saved walk, with no notice.
- A result that couldn't be saved waits for that tab's next gate, even once there's room. Closing or reloading the tab before then loses it.
- One move in a forgotten tab replaces all of another tab's play on that crossing.
- Two tabs that arrive within a few milliseconds can lose one result.

These must always hold:

- Leaving a crossing that's under way and coming back changes nothing: every later offer and retry goes exactly as if you had stayed.
- Whatever the browser has saved, the page opens, your partner never stands on a gap, and every mark on the cloth is true.
- Short of the gate, the marks that an answer adds follow from where your partner stands, your offer and their answer alone. The rest of their path makes no difference.
- While the browser can save, no result or best walk that you reach is lost or made worse, whatever failed before. Two tabs that arrive within milliseconds are the one exception. Your best walk is one that you played.
- The oil is exact. It stays from 0 to 15 and changes only as above. A gate counts once at most, and no retry, reload or other tab gives a drop back.
- Every crossing of every walk can bring you both to the gate, lit or dark, with the same honest partner and true cloth.

## What's proved

These are claims in rules/, scene.stet, replay.stet, walk.stet, retrace.stet, best.stet, kept.stet, game.stet and app.stet, and hold for every crossing and every series of offers. They're about the game as one tab holds it. Saving to the browser, reading back from it, and all that passes between tabs are only tested.

- **You jump only when both agree.** A clasp moves you by your share and them by the rest of five. A refusal moves nobody. Nothing else moves anyone forward, apart from taking up saved play, and only the keys, the path and the four hands can make a new offer.
- **Your partner is honest.** They refuse exactly when they would fall, and they never fall. Every refusal comes with a counteroffer, chosen as described above, and the scene has a pulse for each finger that they ask for.
- **Every crossing can bring you both to the gate.** Whatever has happened so far, a retry and then the right offers do that.
- **What you learn is true.** A step that's known as footing or as a gap is one. A clasp makes its landing known, a refusal its gap, and a counteroffer its footing and each gap that it passes over.
- **Nothing else is marked.** A crossing begins with their path hidden between the start and the gate. Until you've both arrived, an answer marks no other step, and so none but their next four. It never takes a mark away.
- **The cloth tells only what your partner did.** Short of the gate, two partners who stand at the same step and answer an offer alike add the same marks to the same cloth, whatever the rest of their paths. A tie leaves the longer landing as it was.
- **A retry** puts you both at the start, on the same crossing, with all that you've felt. But once the last leap is agreed, even while it's in the air, a retry starts afresh, with a clean cloth and new counts, or on a walk does nothing. Only the keys and the buttons above and below the picture can retry, and only the list and "Next crossing" can open a named or night crossing.
- **The counts are exact.** A crossing begins at try 1, with no refusals. Each refusal is counted once, and a retry adds a try if you had left the start. Nothing else changes them, short of starting afresh.
- **You're stranded** exactly when you haven't fallen or arrived, and each of the four leaps is known to drop one of you. You're never stranded while some leap could still land you both. If none can, you're stranded at the latest once you've offered each leap that you could land.
- **Coming back changes nothing.** A crossing that's under way is kept as its moves. Making those again gives back the very same places, leaps, cloth, counts and last answer.
- **No save can break a rule.** Whatever moves are read, you get either a fresh crossing or the one that playing those moves leaves under way. So your partner is on footing, and every mark is true. For the sake of older saves, saved moves may go on bargaining where only a counteroffer's crosses strand you. A new offer can't.
- **A best result is one that you played.** It's recorded only when you've both arrived, for that crossing, with the tries that you took. Recording one never removes another or makes one worse. No result is under 1.
- **A walk's oil is exact.** It begins at 15 and stays from 0 to 15. An offer, a retry and going on each change it just as the rules above say. It only rises as a gate counts, each gate counts once, and a lantern that's out stays out.
- **A walk has the same partner and cloth,** lit or dark, so each of its crossings can be made. Each begins fresh. The crossings that are drawn have 4, 6, 8, 10 and then 12 leaps, but that a walk gets them in that order is only tested.
- **A walk comes back the same.** Making its moves again gives back the very same walk, with its oil and gates. Moves that couldn't have been made give no walk, with the same allowance for older saves.
- **Recording a walk** leaves your best at the greater of what it was and that walk's gates.
- **Putting two tabs' bests together** keeps every result and the better of two, and makes none up. The same goes for the best walk. That a tab does this when it should is only tested.

### Where the proofs stop

- They cover each way that game.stet has of changing the open crossing or walk, except a tab's catching up. A new way would need its own claim. These claims rest on Stet's experimental model of a page.
- They say that a crossing opens fresh or under way, and that a walk opens before its end. That it's the one you left, with the same oil, is only tested.
- They don't say that a key or a click passes on the right share, that each gate's result does get recorded, or what's drawn and written from the scene. Those are only tested.
- They can't tell a possible result or series of moves that was written by hand from one that you played.
- They keep the page from reading the partner's path, but a new function in rules/ could still give it out.
- They're about calls that return. That laying a crossing and playing it never panic, and that drawing a walk's crossing ends, are only tested, with generated numbers and moves.
- That a night or a walk's crossing has a route that gives each of you half of the fingers is checked at run time, as it's laid. So are a walk's one way across and its wrong turnings, on every draw, and a test counts both in another way.

## What's only tested

- Retrying is instant, even in the air, and an offer in the air is ignored.
- The shawl shows only what you've felt, with a pulse for each finger asked for, and shows their whole path at the gate. Tests read this from the canvas's pixels, along with the ochre and indigo of a leap, and its two puffs of dust.
- The offered landing's cross comes at once, and a counteroffer's others at the last pulse. They strike out their hands, and a screen reader is told. Saves from under both earlier rules come back, which is tried with a model of each.
- When the browser's graphics restart, the whole picture comes back by itself, and no move is counted or played out again. A script restarts them, and compares every pixel in each view, lit and dark.
- Walls and roofs are at just the steps that hold you, and the camera aims to show both travelers.
- In the second to eighth crossings, always taking the most strands you. The first 32 night crossings can be made, and are seldom crossed by luck.
- A crossing keeps its number, which its best result is saved by. Both paths are written out for the eight named crossings, and for night crossings 1 to 12, 100 and 1,000.
- A result is saved as the last leap is agreed, and outlasts a retry, a reload and another tab's save. A bad entry among the saved results takes no other with it. Two tabs' results and best walks are compared with a model, while the storage fills and empties at random.
- The rest of "What's kept": saving each move, where the page opens, the list, two tabs, damaged saves and a browser that's full. A browser has no lock on its storage, so two arrivals within a few milliseconds could still lose one result, and two moves on the walk one move.
- The walk on the page: when "New walk" is offered, saving each move and each best, catching up, a damaged save and a browser that's full. Four drawn crossings are written out, since a kept walk depends on its seed.
- The pool of light shrinks, a burning drop, a refill and the smoke are drawn, and your path and the marks show in the dark. The gauge fits from 320 by 320 up, and the status gives the drops and the crossing. At 390 by 844, a refusal's words have room when the lantern is out.
- On an upright phone, the whole crossing has each step in just one row, where its marks can be read and its steps tapped.
- The words, the counts as they're shown, the keys, the pointer and the dotted leap. A double click at any pace is one offer, on a step as on a hand. A double press on a dialog's button makes no offer on the path behind it.
- Each answer changes the status that a screen reader is given. Nobody has tried it with one.
- In a light or a dark high-contrast theme, each button on the picture is plain to see, and shows when it has the focus. The themes are Chromium's emulated ones.
- The words and buttons fit windows from 320 by 320 up. The heading ends above the shawl, though its shading may reach the top row's hem when the crossing is in rows.

The rest of the painting was checked by eye. The order of the sounds is tested, but nobody has listened to them or felt the vibration. That coming back is silent, and that the game plays with storage forbidden, were each checked once by hand.

## The code

In site/src/, rules/ has the game with no page in it. scene.stet adds the latest event and the moves so far, kept.stet saves those moves, and replay.stet makes a scene from them again. walk.stet chains scenes and burns the oil, and retrace.stet makes a walk again from its moves. game.stet holds the scene or the walk, and the best results, play.stet adds the timing and the sound, and stage.stet runs the canvas, which paint/ draws on. The views begin in app.stet. The scripts in test/ drive the built page through DevTools, for what a page test can't bring about.

The page uses Stet's look, icons, dialog, tooltips, shortcuts and extra/gestures. It leaves out extra/zoomable, since the game's own camera has to follow the travelers and repaint the canvas.
