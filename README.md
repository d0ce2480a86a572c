# Which Shelves Will Meet

This is a game that tests your eye for a collision course. Robot shelves glide across a warehouse in straight lines. Many paths cross, but only one pair is headed for the same spot at the same moment, and you have to find it before the safety brakes do. After nine scenes, the game tells you which crossing angles and speeds fool you, and lets you drill them.

It's a web page of HTML and SVG, written in Stet. Stet's pages are experimental, and this one has been tried only in Chromium.

## Play a scene

You need Stet, and Node 22.15 or later. Start the game from this folder:

    stet run --watch

1. Open <http://127.0.0.1:8080/?shift=7>, and press "Start shift 7". Four shelves appear, and you have eight seconds.
2. Tap shelves C and D, or type `c` and `d`. That's your *call*.
3. The shelves brake, and the replay says "Spotted!". A call at two seconds earns 775 points, and a later one earns less.
4. Press "Next scene". Nine scenes make a *shift*, and a summary follows the last.

Leave `?shift=7` off the address to get a random shift.

## What is proved, and what is only tested

It's proved that every scene is fair, with one collision course and a clear miss for every other pair. So are the rules for calls and points, the summary's counting, what the history keeps, and how a drill's level moves. In the rules below, *Proved* covers the sentences that come before it in its item. **The rest is only tested.**

The proofs rely on three jobs that are only tested:

- **Running the page.** It has to pass each tap and the time to the rules, show and sound what they say, and save and load at the right moments.
- **Measuring a pair's angle, its speed gap and its gap in the replay.** The summary and the drills are proved right for whatever those measurements say.
- **Finding a layout.** Each one is checked pair by pair, and thrown away if it fails. It's proved that the check never passes a bad scene and that no scene gets round it, but not that a layout is always found.

These commands check the game and build it:

    stet prove             # proves the claims
    stet test              # runs the tests, some of them in Chromium
    stet test --scripts    # also runs the scripts in test/, which need Python 3.10 or later
    stet release           # writes the site to site/dist

## The rules

### Scenes

These hold for shifts and drills alike, at every whole millisecond of a scene's clock.

- There's exactly one collision course, whose two centers reach the same spot of the floor at the same moment. *Proved.*
- Every other pair is a decoy, and clears by 0.4 m or more, outline to outline, for the first minute. That's half a shelf's width. After that minute, every shelf has left the floor for good. *Proved.*
- Every shelf is wholly on the floor from the start until the brakes have stopped it. *Proved.*
- No shelf changes speed or direction until a call stands or the eight seconds are up. *Proved.*
- No two shelves touch during play, whatever you do, and braking never moves a shelf backward. *Proved.*
- Many paths cross, and the decoys of easier scenes clear by a wider least gap.
- Each shelf is drawn on the course and with the outline that were checked. The floor shows everywhere else, under nothing but faint lights, a chosen shelf's ring and wheel tracks, which are as long as a second and a half of travel.

### Calls

- You choose a shelf by tapping it, pressing its key on the keypad or typing its letter. A tap that just misses goes to the nearest shelf. A key that types something outside ASCII, such as "ф", means the letter at its place on a US keyboard.
- Choosing a shelf again lets it go, and Escape lets go of all that you've chosen. A second shelf completes a call. *Proved.*
- A call waits 0.75 s on the scene's clock before it stands, while the shelves run on. Until then you can still let go, and a third shelf takes the place of the newer of the two and starts the wait again. Once a call stands it's final, and the scene ends. *Proved.*
- The safety brakes can't be put off. A call that's completed after 7.25 s stands at 8 s, so there's less time to change it, but it counts like any other. *Proved.*
- The right pair earns from 1,000 points down to 100, by what it was worth at the tap that completed the call. A wrong or late call earns nothing, and nothing else changes the score. *Proved.*
- A call that's 10 ms or more earlier earns more. *Proved.* Calls are timed by the frame, so two in one frame earn the same.
- The time to spare and the summary's times go by that tap too. During the wait, "Worth" stays at the tap's figure. "Brakes in" runs on, and goes back to the time to spare when the call stands.
- A call has no verdict and no points until it stands. Once you've replaced a wrong second shelf or let it go, the scene goes on exactly as if you'd never tapped it. *Proved.*
- Until a call stands, nothing shows or sounds the answer, and nothing is saved. So a call that's changed, let go or left by a reload leaves no trace in the score, the summary, the history, the remembered numbers or a level.
- Each tap sounds one note, which is that for letting go if it lets a shelf go, and otherwise that for holding. Escape is silent, and no note starts with the sound off.
- A scene's clock keeps real time, but a hidden tab pauses it. A gap between frames counts for a quarter of a second at most, so below four frames a second the shelves run slow.

### The replay

- The replay tips the floor over and makes time its height, so that each shelf sweeps out a tube and only two of the tubes touch. You can choose a pair to see how narrowly it missed, drag to turn the floor, or wind the clock. The answer's two tubes stay equally bright, whichever pair is chosen.
- It lists the four narrowest misses of 2.5 m or less, leaving out pairs that only move apart, and also the pair that you called.
- It measures a pair's gap until one shelf's center leaves the floor, and says so if they were still closing.
- No letter is under another or under a tag, or far from its tube, from any side or from above. A letter that has to step aside is tied to its tube by a stem.

### Shifts and their summary

- A shift's scenes grow from four shelves to ten. There are three bands of crossing angle and three of speed gap, and each of the nine mixes, or *kinds*, is the answer once.
- A shift's number always gives the same nine scenes, which is how the link from "Challenge a friend" works.
- A shift or a drill moves on one scene at a time, and only once that scene has ended. *Proved,* apart from a reload, which starts over.
- A half-played shift can't be resumed. The browser is told to ask before you leave one, though a phone may drop the tab without asking.
- The summary counts each scene's collision once, as spotted or missed, and a wrong call adds one false alarm. Each is counted in its own band, once by angle and once by speed. *Proved.*
- The worst bands are those with the greatest share of collisions missed, ties included, whatever the false alarms. If you missed any collision, at least one band is picked, and otherwise none is. *Proved.*
- The summary's chart marks each collision and false alarm, and its table names each scene's right pair.

### Your record

- Adding a shift to the history keeps your best score and your newest 20 shifts. *Proved.* The history is in the browser, and a shift is added as soon as its score is final.
- The browser remembers a shift's number when its first scene ends, by a call or by the brakes, even if you then leave.
- A play is a repeat exactly when its number was already remembered at that moment. A number stays until 500 newer ones push it out, a repeat doesn't renew it, and a random shift never gets it. *Proved.*
- A repeat plays as usual, whichever tab had the first play, but never changes your best score or your history. Its link, its summary and its challenge say so.
- A forgotten shift counts again, and a first play counts even if its number is forgotten before it's finished. So two first plays of a forgotten shift may both count.
- A shift that counts is a new best if it beats your best score as it ends, and a tie doesn't. A player's first saved shift is never "New best!", since it has none to beat.
- The summary says "New best!" only beside such a shift's own score, and just so long as no higher one has been saved, as by another tab. Otherwise it says "Your best", with the saved best, or this shift's score if that counts and is higher. *Proved.*
- Tabs that finish different shifts together both count. But a browser has no lock on its storage, so it can lose one of two shifts, numbers or levels that are saved only milliseconds apart, and two tabs that end a shift's first scene that close together could both count it.
- The record trusts its player, and doesn't stop deliberate cheating. A shift that's reloaded before its first scene ends still counts, as does one whose answers were learned in another tab. The browser's question before leaving pauses a scene, with the shelves showing.

### Drills

"Drills", on the first screen and the summary, opens a grid of the nine kinds. A drill is nine fresh random scenes, and is played as a shift is.

- A drill never changes your best score, your history or the remembered numbers. No scene's seed is a shift's number, so only a vanishing chance could make it a shift's scene.
- The suggested kind has the most missed collisions in the saved history. Ties go to the lowest level, then the narrowest angle, then the smallest speed gap. One is suggested just when there's a miss. *Proved.*
- Every scene has an answer of the drill's kind, and its level's number of shelves. *Proved.* Level N has the shelves and the least decoy gap of a shift's scene N.
- Each kind has its own level, which starts at 3. Two right calls in a row raise it by one, up to 9, and a wrong or late call lowers it by one, down to 1. The count of right calls restarts after every two, after a mistake, and with each drill. No other kind's level moves. *Proved.*
- The level is saved as each scene ends, so the page doesn't ask before you leave a drill. Tabs that drill different kinds both keep their progress. Tabs that drill the same kind share its level: each counts its own right calls, moves the level from wherever it then is, and deals its next scene at the newest level.
- Every scene has a look-alike, so that knowing the kind doesn't give the answer away. That's two other shelves of the same kind, still closing at eight seconds, whose gap in the replay is at most 1.5 times the level's least gap. *Proved.*
- The replay always lists and marks one look-alike, which is the narrowest if there are several. At level 1, no one of a pair's letters, angle or speeds tells the answer from it more than about two times in three.
- Each kind keeps the levels at which its newest ten finished drills ended. *Proved.* A drill is finished when its ninth scene ends, and its last screen shows those levels.

### The screen and the keypad

- A scene starts at the top of the page, as do its replay and the summary.
- In windows down to 320 pixels wide or 300 high, the whole floor shows, and Tab reaches each of the replay's controls. The summary fits too, as do the grid of drills, a drill's kind and level, and its last screen. A whole drill can be played by keyboard.
- With the usual 16-pixel text, on an upright phone 720 pixels high or more, the verdict, the answer's row and the button that leads on all show without scrolling. With larger text you may have to scroll down to a verdict, or to the keypad.
- Large text keeps its size. With font sizes from 16 to 24 pixels, on upright phones 360 pixels wide or more, no screen scrolls sideways, the replay's slider is at least 100 pixels wide, and the countdown's bar at least 40. Rows wrap to make room, and the grid of drills may become one column.
- The keys and the floor stay still while you can make or change a call. On those phones and at those font sizes, choosing a shelf, changing a call and letting go move neither, however far you've scrolled, and nor does the shelves' own motion. The prompt shows whole, and keeps room for two lines if "Which two will meet?" needs them. The keys may drop a line once the eight seconds are up. A failed save's notice is the one exception: the page scrolls to it if you switch the sound and that can't be saved, and gets shorter when you dismiss it.
- A key of the keypad counts once, as it's pressed, as a shelf does, however long it's held and whatever other fingers are down. Only a mouse's main button presses it, and Enter, Space and a screen reader each work it once. But a bare click with a mouse's count, as some screen readers send, is dropped if it comes within half a second of a lift that had no click.
- A finger that slides on a key doesn't scroll the page. While one that began elsewhere is scrolling it, the browser reports no press, on a key or a shelf.
- No notice covers a scene or a replay. The challenge's notice shows only on the summary, one at a time, and is gone for good once you leave. If the browser answers after you've left, none shows. The notice that a save failed has its own place under the top bar, or after the panel during a scene.
- Each notice is announced, and has only its words and the button that closes it, which Tab reaches.
- In a high-contrast theme, the chosen row and keys take the theme's highlight, and the drawings keep their own colors on a dark ground. A scene's mark is filled if it was spotted, struck through if it was missed, and thickly outlined while it's played. Every icon, bar and mark shows, and words have a contrast of 4.5 to 1, apart from disabled buttons and the replay's dimmed letters.

## How far the tests go

- **Scenes.** Layouts are tried for each kind at each level, and ten links have to deal the scenes that they always have. A test player who sees only the drawing finds the one collision in each scene of two shifts.
- **Pictures.** One ten-shelf scene and one replay are checked in screenshots, on a desktop and a phone. The outlines have to be right to within a pixel, or about 2 cm, and each tube, path and letter has to show.
- **The clock.** It has to stay within a millisecond of real time, from 24 to 1,500 frames a second and with uneven frames. The page itself is read back at 60 and 144, though the test browser rounds those frames to whole milliseconds.
- **Windows.** The tests try ten sizes of window, and six tall phones. Large text and still keys are measured on eight phones from 360 to 720 pixels wide, and frame by frame on three, where nothing may move by more than a pixel. High contrast is tried in Chromium's dark and light themes.
- **Input.** Three fingers, the mouse and the keyboard press the keys in a random order, and three tabs start, leave and finish shifts in a random order too. The events of six keyboard layouts are made by hand.
- **What isn't tried.** No real screen reader has been used, so the tests read what Chromium gives one. They hear the notes through a fake speaker, so nothing checks what the browser makes of them.

## The code

| In site/src | What it has |
|-|-|
| rules/ | The rules, as plain types and functions. Begin with scene.stet, round.stet, series.stet and tally.stet, which have most of the claims. A series is nine rounds, dealt by shift.stet or drill.stet. planner.stet proposes layouts, and clearance.stet and drill_scene.stet check them. progress.stet has the levels and the suggestion, and seen.stet the remembered numbers |
| app.stet, game.stet | The page's frame, and which screen is up |
| session.stet | The shift or the drill that's being played, with its clock and its taps |
| dealer.stet, saves.stet | Which scenes come next, and what the browser keeps |
| keyboard.stet, sound.stet, device.stet | The letters, the notes, and the window and its frames |
| words.stet, diagnosis.stet | How names, numbers and weaknesses are put into words |
| views/ | The screens and their drawings, whose styles are in site/styles |
| workarounds/ | A button that counts as it's pressed, and a toast that leaves with its view |
| helpers/ | What the page tests share: a player, and ways to read the page, its saves and its screenshots |

A `.tests` file tests the module beside it, or else the subject that it's named for, such as waiting.tests or repeats.tests.

The Python scripts in test/ play the built site in Chromium, since Stet's test tabs can't be given a font size, a theme, a clipboard that refuses or two mouse buttons at once. In test/helpers, chromium.py drives the browser and game.py plays the game. The three `_pixels.sh` scripts run the tests that read screenshots through site/src/host/screenshots.py, so `stet test` itself lists those as not tested.

The proved claims are about the values in rules/, apart from those on a random shift's number and the frame clock. The compiler also limits which code may do four things:

- A frame's time reaches only `FrameClock`, which turns it into milliseconds by `frame_gap`, and the replay's easing.
- Only a `Shift` may call `scene_of`, which deals a shift's scenes, and only a `Shift` or a `Drill` may put a scene in play.
- Only session.stet may move a level or change your record, which it does through saves.stet.
- Only `sound.play` may send a tone to the speaker.

The page uses Stet's look, icons, data table, tabs, toasts, notices, shortcuts and gestures. The grid of drills is nine buttons, with no rows to sort, so it isn't a data table. The page leaves out extra/zoomable, which pans a flat picture where the replay has to turn a solid one, and widgets/tooltips, since the chart's marks are named by SVG's own titles, and listed under it for a keyboard or a finger.
