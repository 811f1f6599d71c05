# Reviews

## 2027-01-08, at 8bb658b

Two small bugs, both in the page. I found none in the loads, lamps, loops, reels or scores.

**Tried,** on the built page in Chromium, with a mouse, keys and emulated touch:

- 2,500 random steps over all seven nights: strokes, swaps, winding in, Undo, Redo, the clock, traces,
  "Next dim lamp" and 299 presses of "Connect". After each, the cables, reels, loads, lamps, forecast
  and trace matched a model written apart from the code. So did the results of 50 evenings.
- Dragging along every walkway both ways, clicking each on Monday, Friday and Saturday, letting go off
  the map, turning the phone in mid-stroke, sorting the table, and 21 window sizes.
- Pressing buttons twice, winding in a best plan and getting it back, two tabs, a killed browser, full
  storage, and an older release beside this one.

I didn't repeat the search for a plan shorter than the fundi's, or try a real phone.

### Bugs

**1. A double click on a button lays cable on the map, and it's saved.** Each starts with nothing saved.

- At 1366 by 650, lay the fundi's Tuesday plan, open the market and skip to midnight: 510 meals with
  169 m, and three lanterns. Double-click the middle of "Back to the cables".
  - Right: the results close, and the cables stay as they were, since the player drew nothing.
  - Seen: 21 m of thin cable is laid on d4–d5, and is still there after a reload. The advice says
    "All stay bright all evening, so open the market." That evening uses 190 m, for two lanterns.
- At 1920 by 1000, win Monday with the fundi's plan, and double-click the middle of "Next night".
  Tuesday should be bare, but has thin cable on c6–d5.
- At 844 by 390 on bare Monday, scroll the table to the middle of the screen, and tap the middle of
  Asha's button twice, 0.1 to 0.3 s apart. That should only trace her, but 22 m is laid on d1–c2.

Undo takes the cable back until a reload or a change of night, and the best score is kept.

**2. The "swap" tag hides when a stall opens.** This is the ticket's case 8. At 390 by 664 on Sunday,
lay the fundi's cables, swap a2–a3 to thin, and choose Asha at 19:30.

- Right: Babu's sign reads "18:00–24:00". SPEC.md has each stall show when it opens, and the case asks
  that "every name and every figure should be readable".
- Seen: the tag covers all of "18:00" and part of "24:00".

### For the owner to decide

1. **Should "Connect" find another way when its own is refused?** README.md says that it doesn't, but
   it's common just after a cable is wound in. Lay the fundi's Tuesday plan, wind in the 12 m of
   c5–east, and choose Hamisi. "Connect (42 m)" is refused as a loop, though those 12 m would do, and
   31 m of thin is left. Taking each cable out of each fundi's plan in turn, by my model about a
   third of the 223 stalls that lose power get a button that's refused, most of them for the reel.
2. **Should a trace warn that a stroke is unfinished?** Lay the fundi's Monday plan without c3–d3, and
   choose Babu. Click c3, and move the mouse down through d3 and off the map. The page says "On course
   for 300 of 300 meals" and "Babu reads 88%". Opening the market drops the stroke, and sells 264.
   "Finish the stroke to lay it" is only said when no trace is open.
3. **Should scrolling keep a half-made stroke?** At 390 by 664 on Wednesday, tap the generator, scroll
   by a finger on the fountain, and tap Ali's lamp. Nothing is laid, since scrolling dropped the stroke.
4. **May an old tab erase the best plans?** README.md names this gap, and it's real. One Thursday
   evening in the release at c1ec139 took away Monday's "Lay my best plan" for good. The score stayed.
5. **May the keyboard's figures cover a name?** On Wednesday, lay case 8's cables and take the cursor
   to a4 with no trace open. "−3.4%" covers the top of Zuhura's name.

The race between tabs that README.md names also loses strokes, but only when a script draws in two
tabs at the same instant, which one player can't do.

## 2027-01-08, second review, at 59086af

Two more small bugs, both in the page. Neither changes a cable or a score. The code is as it was for
the review above, so its two bugs still stand.

**Tried,** where that review didn't look, on the built page in Chromium:

- The search for a plan shorter than the fundi's, written afresh, over every network and every choice
  of gauges. No night has one, as README.md says.
- 14 evenings watched to the end, two for each night, with dim lamps and cut-off stalls. At every tick
  the loads, lamps, takings and bars matched a separate model, and so did the results' lost meals.
- Tooltips, a pen, playing by keys alone, Undo with Caps Lock or a Russian layout, and double presses
  of "Open the market", "Stop" and "Skip to midnight" at six window sizes.
- An evening that ends under a finger or with "How to play" open, a reload at the results, a frozen
  tab, the Back button after playing on in a newer page, and blocked storage, which gives a warning.
- Larger browser fonts, high contrast, and Sunday on a processor slowed six times.

I didn't try a real phone, another browser or a screen reader.

### Bugs

**1. A cable's tooltip keeps its old figure as the evening goes on.** At 1280 by 800 on bare Monday,
lay thin c2–c3–west–b4–b5 and open the market. At once rest the mouse on the load of c2–c3, and leave
it there until after 20:00, when Juma opens.

- Right: "These 14 m take 10.1% from each lamp beyond them", since that's 1.8 kW through 14 m of thin
  cable. README.md says that pointing at a load shows what the cable costs in light.
- Seen: at 21:00 it still says "These 14 m take 0.0%", under a load of "1.8 kW", while Juma is too dim
  to trade. Pointing away and back gives 10.1%.

**2. With a large browser font, the clock's slider disappears.** Set Chromium's font size to "Very
large" (24 px), and open Monday at 1100 by 700.

- Right: the clock can be slid "to see the loads and lamps at any moment", as README.md says.
- Seen: the slider is 0 px wide, so a mouse can't move the clock from 20:00, and there's no track to
  turn red. "Next dim lamp" is cut off after "Ne". The arrow keys still work once it has the focus.

At 1280 by 800 with that font, dragging reaches only 9 of the clock's 37 times. With "Large" (20 px),
the slider is gone at 683 by 325 and at 320 by 568. With the usual font it showed at all nine sizes tried.

### For the owner to decide

1. **Should a tooltip take a press that was meant for the map?** At 1280 by 800, lay bug 1's cables,
   take the thick reel, and click the load of c3–west. Its tooltip comes up over c3 and c2–c3, and
   stays while the mouse moves onto it. A click where c2–c3 is then swaps nothing, and has to be made
   again. A drag from c3 to d3 that starts under it lays nothing.
2. **Should a stroke in another tab stop an evening without a word?** Open Monday in two tabs, open
   the market in one, and lay a cable in the other. The first goes back to planning, with no results
   and no score.
3. **Should the clock's red times show in high contrast?** With forced colors emulated and bug 1's
   cables, the track has no red, though Juma is too dim from 20:00 to midnight.
