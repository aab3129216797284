# Five Fingers Between Us

This is a platform game in Hargeisa's camel market at dusk. You cross walls and shade roofs with a partner whose path is hidden behind a shawl. Each leap shares five fingers of distance between you. You make an offer, and they either clasp it or squeeze back another, and their refusals are how you learn where their footing lies.

There are eight named crossings from sunset to nightfall, and then as many night crossings as you like. There's also the Lantern Walk, where each refusal costs you oil.

## Starting it

The game is a web page that draws on a 2D canvas, written in Stet. Stet's pages are experimental, and this one has only been tried in Chromium.

    stet run --watch     # serves it at http://127.0.0.1:8080, and needs Node 22.15 or later
    stet prove           # proves the rules
    stet test --scripts  # runs the tests, and needs Chromium and Python 3

## Your first crossing

In a browser with nothing saved, the page opens on A Hand Under Cloth.

1. Choose "Take their hand".
2. Press 4, to take four steps and leave them one. They would fall, so they refuse, and the cloth pulses twice.
3. Two pulses ask for two fingers, which leaves you three. Press 3, and you both leap.
4. Press 1, 4 and 2, waiting to land each time.

The page then says "Both at the gate: 10 fingers each, 1 refusal, 1 try."

## Controls

- To make an offer, choose one of the four hands, click a numbered step with the left button, or press 1 to 4. A double click or a quick double tap is one offer.
- The arrow keys aim, and Enter then offers. The dotted leap is the one under the pointer, or else the one that Enter would offer. After R, though, the hand under the mouse doesn't aim until the mouse leaves it and comes back.
- R goes back to the start.
- V shows the whole crossing, in numbered rows if the window is tall enough to gain by that. A drag looks along it.
- The buttons at the top also open the list of crossings, mute the sound and explain how to play.

## The rules

### Bargaining

You take from one to four fingers, your partner leaps the rest, and each finger is one step. They can't see your path, so they'll agree to a leap that drops you. Heights are only for the eye, and an offer that's made in the air is ignored.

When they refuse, they ask for the leap closest to your offer that they can land, or the shorter if two are as close. You feel a pulse for each finger that they want. The words remind you that yours is the rest of the five, but never give the number.

The two paths are the same length, and you have to land at the gate on the same leap. So what you take early, you have to give back.

### The cloth

The handprint is where your partner stands, an indigo stain is footing, and a red cross is a gap. A clasp stains their landing, and at the gate the shawl lifts from their whole path.

A refusal crosses out the offered landing at once. Its last pulse stains the landing that they ask for, and crosses out each of their next four steps that they'd have asked for first. Those are the ones that are closer to the offered landing, or as close and shorter. A longer landing that's just as close is left as it was, which happens when an offer of 3 gets one pulse, or an offer of 2 gets two.

A cross strikes out its hand, though you can still offer that hand at the usual cost. A refusal counts once, however many steps it crosses out.

### Tries

A try is over when you both reach the gate, when you fall, or when you're stranded, which means that each of the four leaps is known to drop one of you. A retry is instant, keeps the marks, and counts as another try if you had left the start. Once the last leap is agreed, a retry starts the crossing afresh.

Your result at a crossing is the fewest tries that it has taken you. All the named crossings are open from the start, and each night crossing opens the next. Greed may sometimes get across at night.

### The Lantern Walk

A walk is a chain of newly drawn crossings, of 4, 6, 8 and 10 leaps, and 12 from there on. Each has exactly one way across, and at a third or more of that way's leaps, some wrong offer would also land you both. The walk heads the list, and The Last Lamp's gate offers it too.

- You set out with 15 drops of oil. Each refusal burns 1, even a repeated one. Each retry that counts as a try burns 2, or the last drop.
- When a last leap is agreed with the lantern lit, that gate counts and adds 3 drops, up to 15. They're shown as you land.
- At a gate, a retry does nothing. "Next crossing" goes on with the same oil, a clean cloth and new counts.
- At 0 the lantern is out for good, and "New walk" is offered. You may finish that crossing in the dark, but its gate counts nothing, adds nothing and ends the walk.
- Choosing a walk that has ended draws a new one, unless you're looking at its last gate.
- Your best walk is the most gates that have counted in one.

### Saving

A crossing is under way from its first answered offer until its last leap is agreed, and a walk until it ends or is replaced. The browser saves each move of these, and the list says which are under way. It saves a walk as soon as it's drawn, and a result or a best walk as the last leap is agreed. Muting is saved too, but the view of the whole crossing isn't.

When you come back, a leap that was in the air has landed, and nothing is played out or sounded again. The last answer's words and the prints of its pulses stay. The page opens where your last offer was answered, if that's still under way, and otherwise on the first uncrossed crossing. An offer or a retry from the title begins the game.

A save that can't be read, or that play couldn't have reached, starts afresh. If the walk's save is damaged or cleared while it's open, the next move finds a new walk. A result or a best walk under 1 counts as none. None of these takes anything else with it, and the list has every crossing that has a result or is under way.

Play that was saved under an earlier rule for crosses comes back with the same places, counts and oil, and with today's marks. That holds even if it went on bargaining where those marks now strand you.

If the browser won't save, the game still plays, and the tab holds on to your play until it's closed or reloaded. Once there's room, the next move on a crossing or a walk saves all of it. The tab's next gate saves its unsaved results and best walk, and any move on the walk saves the best walk too.

### Several tabs

Tabs share their results and best walks, and the better of two stands. They also keep each other's play on different crossings.

On the same crossing, the tab that moved last wins. The other shows its own play until you reload it or choose that crossing again. Choosing the open crossing only ever takes up another tab's play that's still under way. If that tab reached the gate, or there's no such play, nothing changes.

All tabs share one walk. A tab that's behind shows its own play until you move or choose the walk again, and then catches up instead of making that move. "Next crossing" and "New walk" count as moves. The tab only says that it caught up if it finds you bargaining with the lantern lit, and otherwise shows the words for what it finds.

### What must always hold

- You jump only when both agree, and your partner refuses exactly when they would fall.
- Every crossing can bring you both to the gate, and so can every crossing of a walk, lit or dark.
- Whatever the browser has saved, the page opens, your partner never stands on a gap, and every mark is true.
- Short of the gate, the marks that an answer adds follow from where your partner stands, your offer and their answer alone.
- Leaving a crossing that's under way and coming back changes nothing, even if you're fallen or stranded.
- The oil stays from 0 to 15, and changes only as above. A gate counts once at most, and no retry, reload or other tab gives a drop back.
- While the browser can save, no result or best walk that you reach is lost or made worse, whatever failed before, unless two tabs arrive at once. Your best walk is one that you played.
- A crossing's number and a walk's seed always give the same paths, since saves go by them. So there will be no ninth named crossing.

### How saved play can still be lost

- One move on the walk while the storage is full erases the saved walk, with no notice. That's so a reload can't give drops back.
- A crossing's unsaved moves go when the tab is closed or reloaded, and its last save stands.
- An unsaved result waits for that tab's next gate, even once there's room. Closing or reloading the tab before then loses it, and the same goes for an unsaved best walk.
- One move in a forgotten tab replaces all of another tab's play on that crossing.
- A browser has no lock on its storage. Two tabs that arrive within a few milliseconds can lose one result, and two that move on the walk can lose one move.

## What's proved

These hold for every crossing and every series of moves, in the game as one tab holds it.

- **Only an agreed offer moves anyone forward,** apart from taking up saved play. Only the keys, the path and the hands can make a new offer, and it's answered exactly when the try isn't over.
- **Your partner is honest,** and never falls. Every refusal has the counteroffer that the rules give, with a pulse for each finger.
- **Every crossing can be made.** Whatever has happened, a retry and then the right offers bring you both to the gate.
- **The cloth is exact.** Their path begins hidden, each answer adds just the marks that the rules give, every mark is true, and no answer takes one away. Two partners who stand at the same step and answer alike add the same marks, short of the gate.
- **Stranding, retries and the counts follow their rules.** You're never stranded while some leap could land you both. If none can, you're stranded by the time you've offered each leap that you could land. Only the controls that are there for it can retry or open a crossing.
- **A walk's oil and gates are exact,** and its partner and cloth are those of any crossing. Each of its crossings begins fresh. Those that are drawn have 4, 6, 8, 10 and then 12 leaps, but that a walk gets them in that order is only tested.
- **Making saved moves again gives back the very same walk, or crossing that's under way.** Moves that couldn't have been made give nothing back, except that saved moves may go on bargaining while stranded, as an older save might. That this is allowed just where an earlier game allowed it is only tested.
- **A result is one that you played.** Recording a result or a walk, or putting two tabs' bests together, keeps the better of each and makes none up.

The proofs stop short in these ways:

- They cover each way that game.stet has of changing what's open, except a tab's catching up, and a new way would need its own claim. Those claims rest on Stet's experimental model of a page.
- They can't tell a possible save that was written by hand from one that you played.
- They keep the page from reading the partner's path, but a new function in rules/ could still give it out.
- They're about calls that return. That nothing panics, and that drawing a crossing ends, are only tested, with generated numbers and moves.
- That a laid crossing's route gives each of you half of the fingers is checked on every call. So are a drawn one's single way across and its wrong turnings.

## What's only tested

- **Saving is only tested.** That includes what's written and when, that what opens is what you left, the list, damaged saves, a full browser and all that passes between tabs. Two tabs' bests are compared with a model while the storage fills and empties. That older saves come back is tried with a model of each earlier rule.
- **The controls are only tested.** That includes the share that a key or a click passes on, double presses, the dotted leap, and offers and retries in the air.
- **The picture is read back by its pixels,** for the marks and their timing, the path, the leaps, the lantern and the rows. A script checks that it all comes back when the browser's graphics restart.
- **The words and buttons are read back,** and fit windows from 320 by 320 up. The heading ends above the shawl, though its shading may reach the top hem when the crossing is in rows. Each answer changes a screen reader's status, and the buttons show in Chromium's emulated high-contrast themes.
- **The crossings are sampled.** Greed strands you in the second to eighth, and the first 32 night crossings are seldom crossed by luck. The paths of the named crossings, 14 night ones and four drawn ones are written out, so that they can't change unnoticed.

The rest of the painting was checked by eye. That coming back is silent, and that the game plays with storage forbidden, were each checked once by hand. The order of the sounds is tested, but nobody has listened to them, felt the vibration or tried a screen reader.

## Where the code is

The code is in site/src/, and the styles are in site/style.css.

| Files | What they do |
|-|-|
| rules/ | They have the crossings, the partner, the cloth and the results, with no page in them. |
| scene.stet, walk.stet, outing.stet | A scene is one crossing with its moves, and a walk chains scenes and burns oil. An outing is either. |
| game.stet, play.stet | The first holds what's being played, and the second adds the saving, the timing and the sound. |
| saving.stet, saves/, best_walk.stet | Begin with saving.stet, which says what's saved when, and what happens if that fails. |
| replay.stet, older_saves.stet | They make saved moves again. Only the second knows of earlier rules. |
| stage.stet, viewport.stet, paint/ | They run the frames, fit the canvas to the window and paint it. |
| keys.stet, pointer.stet, clicks.stet | They read the keyboard and the pointer. |
| app.stet | The views begin here, below the claims on who may call what. words.stet has what they say. |

A file's tests are beside it, in a .tests file of the same name. cloth.tests, fit.tests and lantern_walk.tests span several files, and helpers.tests and pixels.tests have what the tests share. The scripts in test/ drive the built page through DevTools, for what a page test can't bring about. saved/ is Stet's record of the saved types, so run `stet accept` if you change one.

The page uses Stet's look, icons, dialog, tooltips, shortcuts and extra/gestures. It leaves out extra/zoomable, since the game's own camera has to follow the travelers and repaint the canvas.
