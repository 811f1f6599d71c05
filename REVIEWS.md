# Reviews

## 2027-01-08, at 8bb658b

Two small bugs, both in the page. I found none in the loads, lamps, loops, reels or scores.

**Tried,** on the built page in Chromium, with a mouse, keys and emulated touch:

- 2,500 random steps over all seven nights: strokes, swaps, winding in, Undo, Redo, the clock, traces,
  "Next dim lamp" and 299 presses of "Connect". After each, the cables, reels, loads, lamps, forecast
  and trace matched a model written apart from the code. So did the results of 50 evenings.
- Dragging along every walkway both ways, clicking each on Monday, Friday and Saturday, letting go off
  the map, turning the phone in mid-stroke, sorting the table, and 21 window sizes.
- Pressing buttons twice, winding in a best plan and getting it back, two tabs, a killed browser, full
  storage, and an older release beside this one.

I didn't repeat the search for a plan shorter than the fundi's, or try a real phone.

### Bugs

**1. A double click on a button lays cable on the map, and it's saved.** Each starts with nothing saved.

- At 1366 by 650, lay the fundi's Tuesday plan, open the market and skip to midnight: 510 meals with
  169 m, and three lanterns. Double-click the middle of "Back to the cables".
  - Right: the results close, and the cables stay as they were, since the player drew nothing.
  - Seen: 21 m of thin cable is laid on d4–d5, and is still there after a reload. The advice says
    "All stay bright all evening, so open the market." That evening uses 190 m, for two lanterns.
- At 1920 by 1000, win Monday with the fundi's plan, and double-click the middle of "Next night".
  Tuesday should be bare, but has thin cable on c6–d5.
- At 844 by 390 on bare Monday, scroll the table to the middle of the screen, and tap the middle of
  Asha's button twice, 0.1 to 0.3 s apart. That should only trace her, but 22 m is laid on d1–c2.

Undo takes the cable back until a reload or a change of night, and the best score is kept.

**2. The "swap" tag hides when a stall opens.** This is the ticket's case 8. At 390 by 664 on Sunday,
lay the fundi's cables, swap a2–a3 to thin, and choose Asha at 19:30.

- Right: Babu's sign reads "18:00–24:00". SPEC.md has each stall show when it opens, and the case asks
  that "every name and every figure should be readable".
- Seen: the tag covers all of "18:00" and part of "24:00".

### For the owner to decide

1. **Should "Connect" find another way when its own is refused?** README.md says that it doesn't, but
   it's common just after a cable is wound in. Lay the fundi's Tuesday plan, wind in the 12 m of
   c5–east, and choose Hamisi. "Connect (42 m)" is refused as a loop, though those 12 m would do, and
   31 m of thin is left. Taking each cable out of each fundi's plan in turn, by my model about a
   third of the 223 stalls that lose power get a button that's refused, most of them for the reel.
2. **Should a trace warn that a stroke is unfinished?** Lay the fundi's Monday plan without c3–d3, and
   choose Babu. Click c3, and move the mouse down through d3 and off the map. The page says "On course
   for 300 of 300 meals" and "Babu reads 88%". Opening the market drops the stroke, and sells 264.
   "Finish the stroke to lay it" is only said when no trace is open.
3. **Should scrolling keep a half-made stroke?** At 390 by 664 on Wednesday, tap the generator, scroll
   by a finger on the fountain, and tap Ali's lamp. Nothing is laid, since scrolling dropped the stroke.
4. **May an old tab erase the best plans?** README.md names this gap, and it's real. One Thursday
   evening in the release at c1ec139 took away Monday's "Lay my best plan" for good. The score stayed.
5. **May the keyboard's figures cover a name?** On Wednesday, lay case 8's cables and take the cursor
   to a4 with no trace open. "−3.4%" covers the top of Zuhura's name.

The race between tabs that README.md names also loses strokes, but only when a script draws in two
tabs at the same instant, which one player can't do.
