# Reviews

## 2027-01-09, at 701b777

Two bugs were found, and neither loses anything that's saved. No rule that README.md calls proved was seen to break.

### Bugs

**1. The keypad drops taps that the floor takes.** The ticket says that "Letters and the keypad work as taps do." Both inputs are in scene 1 of `?shift=7`, whose answer is C and D, on a touch screen of 390 by 800. The touches were Chromium's emulated ones.

- *Two thumbs that overlap.* At about 2 s, press the keypad's C, and press D 70 ms later. Lift C 20 ms after that, and then D.
  - Right: "Calling C and D", and then "Spotted!". The same touches on the two shelves give that, and so do the keypad's if they don't overlap.
  - Seen: neither tap counts. The prompt stays "Which two will meet?", and the verdict is "The brakes got there first". A quick fix of a slip is lost in the same way: with C held, overlapping presses of A and D leave "Which will C meet?", where the floor gives "Calling C and D".
- *A fix that's pressed in time, and lifted just after.* Choose C and A at 4.0 s. Press the keypad's D at 4.7 s, and lift it at 4.8 s.
  - Right: D takes A's place, since the call doesn't stand until 4.75 s. The same touch on shelf D gives "Spotted! +471".
  - Seen: "Not those two". The slip stands, though the player put it right in time.

**2. "New best!" can show another shift's score.** With nothing saved, call every scene of `?shift=6` right at 6.0 s, for 2,925. Call `?shift=7` right at 4.0 s, and leave its summary open, with "4,950 points" and "New best! 4,950". In a second tab, call `?shift=8` right at 2.0 s, for 6,975. Look at the first tab.

- Right: "New best! 4,950" as before, or "Your best 6,975". Shift 7 didn't score 6,975, and is no longer the best.
- Seen: "Shift 7 is over", "4,950 points" and "New best! 6,975".

### For the owner to decide

These follow README.md, but could hurt a player.

- **A late slip gets less than 0.75 s.** In that same scene, choose C and A at 7.5 s, and D at 8.1 s. The verdict is "Not those two", with A and C as "your call". A slip at 7.9 s has only 0.1 s. The ticket gives every call 0.75 s, and the hint promises a moment. Should such a call still be open to Escape, or not count as a false alarm?
- **A shift that's been seen can still set the record.** Watch scene 1 of `?shift=7` for 7.9 s, and reload. The button is still "Start shift 7", and a call at once earns 1,000. Leave that replay open, and learn the other eight answers from a repeat in a second tab. The first tab can then score 9,000, which is saved as the best, and which no honest shift can beat.

### What was tried

The built site was played in Chromium by mouse, touch and keyboard, mostly on a stepped clock. Nothing else was found.

- **The scenes.** 1,926 scenes of 214 shifts, including numbers 0 and 999999, and 1,440 drill scenes of all nine kinds, were measured from the drawing by separate geometry. Each had one collision, its level's gap and the right verdict. The replay's gaps, angles, speeds, near misses and look-alike agreed. The slowest scene took 0.5 s to deal.
- **A call's wait.** About 400 random taps, letters, keypad presses and Escapes in six shifts, some at exactly 0.75 s, agreed with a model of the ticket, as did the scores.
- **Doing things twice.** Double clicks and double taps on the buttons that end a shift or a drill and on "Drills", Enter held down, and two tabs on one shift.
- **What's saved.** Storage that was full, blocked, cut short or of the wrong shape, and 22 shifts in a row.
- **The rest.** Twelve odd links, sorting the table by five columns, and a scene in nine sizes of window. The sounds, and browsers other than Chromium, weren't tried.

## 2027-01-09, a second look, at dbd5bca

Three small bugs were found, all in what the screen shows. None gives a wrong verdict or loses anything that's saved, and no rule that README.md calls proved was seen to break. The code hasn't changed since the review above, so its two bugs and two questions are still open, and matter more than these.

### Bugs

**1. The challenge's notice covers the next shift's controls on a phone.** The touches were Chromium's emulated ones.

- *The keypad.* At 375 by 667, finish `?shift=7`, tap "Challenge a friend", and tap "New shift" a second later. At 0.5 s into the scene, tap the middle of the keypad's A.
  - Right: "Which will A meet?". The scene is timed, and the keypad is one of the ways to call.
  - Seen: "Copied your score…" lies over the middle of all four keys, and takes the tap. The prompt stays "Which two will meet?". The notice left at 5.7 s, by when a call was worth 360.
- *The way on.* At 390 by 800, do the same with the clipboard's permission denied, and let scene 1 run out.
  - Right: "Next scene" shows and works. README.md says that the button that leads on shows on such a phone.
  - Seen: "This browser wouldn't copy the link…" hides all but the button's edges, and is still there a minute later. A tap on the button's middle does nothing until the notice is closed by its ×.

**2. With large text on a phone, the replay's clock can't be wound.** Set the browser's font size to 24 pixels, in place of 16, at 390 by 800. In scene 1 of `?shift=7`, call A and B, and drag the replay's slider to the left from its middle.

- Right: the clock follows the finger, as README.md says. At 16 pixels it moves in steps of about 0.3 s.
- Seen: the slider is 24 pixels wide, all of it thumb, and the clock jumps from 6.0 s to 0.0 s. During play, the countdown's bar has no width, and "Brakes in" runs 10 pixels off the screen.

**3. In a dark high-contrast theme, the chosen pair's row can hardly be read.** Emulate `forced-colors: active` and `prefers-color-scheme: dark`, at 1280 by 800. In scene 1 of `?shift=7`, call A and B.

- Right: the row's "A and B" and "1.77 m" are as plain as the other row's, which are white on black. The theme is for people who need more contrast.
- Seen: they're black on dark slate, a contrast of 1.8 to 1, and so is the sound button's icon while the sound is on. In the light theme, the line that marks the chosen pair's gap is white on white (seen in scene 9, after the same call).

### For the owner to decide

- **The question before leaving is also a pause, with the shelves on the page.** As scene 2 of `?shift=7` starts, reload, leave the browser's question up for 12 s, and choose to stay. B and D then earn 958, "with 7.6 s to spare", in a shift that counts. This follows README.md's rule that a gap between frames counts for a quarter of a second at most. But unlike a hidden tab, it leaves the courses and the wheel tracks there to study, so a best score or a challenge can be had without the clock. Should the shelves be hidden during such a pause?

### Not confirmed

- **A right click may leave the replay's floor following the mouse.** After a right press on the picture with no release, the floor turned with every move of the mouse, with no button down, until the next click. A browser's own menu can swallow the release in that way, but the headless browser has no menu, so this needs a try on a real desktop.

### What was tried

The released site was played in headless Chromium, on both a stepped clock and the real one. Nothing else was found.

- **The sounds,** measured at the output of the browser's own audio. All five cues had their pitches, and none clipped. They still played after Back and after a frozen tab, and the switch in another tab silenced them.
- **Back and Forward,** to a cached first screen, scene, replay and summary, with other shifts played between. The best score, the history and the repeats stayed right. So did a shift played after another tab had cleared the storage.
- **The replay's picture.** About 13,000 views of 1,206 scenes, with each listed pair chosen, stretched and flat, in three sizes of window. No tag left the picture, or covered a letter, another tag or the collision. In six flat views a tag lay over the middle of the chosen gap, as for B and I in shift 19142, scene 8, at 390 by 800.
- **Input.** Turning the phone during a call's wait, taps on a scrolled or zoomed page, Caps Lock, Hebrew, Arabic and Korean keys, two keys down at once, the slider by keyboard, a drag that ends outside the picture, and a replay opened from a sorted table.
- **Slow and long play.** With the processor slowed six times, a shift kept 29 frames a second or more, and its slowest scene took 1.3 s to deal. Over 25 drills in a row, the page's nodes and listeners stayed level, and its heap grew from 4 to 5 MB.
- **Not tried:** real phones, screen readers, and browsers other than Chromium.
