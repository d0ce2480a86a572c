# Reviews

## 2027-01-09, at 701b777

Two bugs were found, and neither loses anything that's saved. No rule that README.md calls proved was seen to break.

### Bugs

**1. The keypad drops taps that the floor takes.** The ticket says that "Letters and the keypad work as taps do." Both inputs are in scene 1 of `?shift=7`, whose answer is C and D, on a touch screen of 390 by 800. The touches were Chromium's emulated ones.

- *Two thumbs that overlap.* At about 2 s, press the keypad's C, and press D 70 ms later. Lift C 20 ms after that, and then D.
  - Right: "Calling C and D", and then "Spotted!". The same touches on the two shelves give that, and so do the keypad's if they don't overlap.
  - Seen: neither tap counts. The prompt stays "Which two will meet?", and the verdict is "The brakes got there first". A quick fix of a slip is lost in the same way: with C held, overlapping presses of A and D leave "Which will C meet?", where the floor gives "Calling C and D".
- *A fix that's pressed in time, and lifted just after.* Choose C and A at 4.0 s. Press the keypad's D at 4.7 s, and lift it at 4.8 s.
  - Right: D takes A's place, since the call doesn't stand until 4.75 s. The same touch on shelf D gives "Spotted! +471".
  - Seen: "Not those two". The slip stands, though the player put it right in time.

**2. "New best!" can show another shift's score.** With nothing saved, call every scene of `?shift=6` right at 6.0 s, for 2,925. Call `?shift=7` right at 4.0 s, and leave its summary open, with "4,950 points" and "New best! 4,950". In a second tab, call `?shift=8` right at 2.0 s, for 6,975. Look at the first tab.

- Right: "New best! 4,950" as before, or "Your best 6,975". Shift 7 didn't score 6,975, and is no longer the best.
- Seen: "Shift 7 is over", "4,950 points" and "New best! 6,975".

### For the owner to decide

These follow README.md, but could hurt a player.

- **A late slip gets less than 0.75 s.** In that same scene, choose C and A at 7.5 s, and D at 8.1 s. The verdict is "Not those two", with A and C as "your call". A slip at 7.9 s has only 0.1 s. The ticket gives every call 0.75 s, and the hint promises a moment. Should such a call still be open to Escape, or not count as a false alarm?
- **A shift that's been seen can still set the record.** Watch scene 1 of `?shift=7` for 7.9 s, and reload. The button is still "Start shift 7", and a call at once earns 1,000. Leave that replay open, and learn the other eight answers from a repeat in a second tab. The first tab can then score 9,000, which is saved as the best, and which no honest shift can beat.

### What was tried

The built site was played in Chromium by mouse, touch and keyboard, mostly on a stepped clock. Nothing else was found.

- **The scenes.** 1,926 scenes of 214 shifts, including numbers 0 and 999999, and 1,440 drill scenes of all nine kinds, were measured from the drawing by separate geometry. Each had one collision, its level's gap and the right verdict. The replay's gaps, angles, speeds, near misses and look-alike agreed. The slowest scene took 0.5 s to deal.
- **A call's wait.** About 400 random taps, letters, keypad presses and Escapes in six shifts, some at exactly 0.75 s, agreed with a model of the ticket, as did the scores.
- **Doing things twice.** Double clicks and double taps on the buttons that end a shift or a drill and on "Drills", Enter held down, and two tabs on one shift.
- **What's saved.** Storage that was full, blocked, cut short or of the wrong shape, and 22 shifts in a row.
- **The rest.** Twelve odd links, sorting the table by five columns, and a scene in nine sizes of window. The sounds, and browsers other than Chromium, weren't tried.
