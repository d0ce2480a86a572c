# Which Shelves Will Meet

Robot shelves glide across a warehouse on straight courses. Many paths cross, but only one pair is headed for the same spot at the same moment. Find it before the safety brakes do.

It's a web page of HTML and SVG, written in Stet. Stet's pages are experimental, and this one has been tried only in Chromium.

    stet run --watch       # serves it at http://127.0.0.1:8080, and needs Node 22.15 or later
    stet prove             # proves the claims
    stet test              # runs the tests, some of them in Chromium
    stet test --scripts    # also runs the scripts in test/, which need Python 3.10 or later
    stet release           # writes the site to site/dist

## How to play

- **Tap two shelves,** or type their letters. A key that types something outside ASCII, such as "ф", means the letter at its place on a US keyboard. A tap that just misses goes to the nearest shelf. Tapping a shelf again lets it go, as does Escape. You get eight seconds, and one call that stands. A right call earns from 1,000 points down to 100, and a wrong or late one earns nothing.
- **A key of the keypad counts once, as it's pressed,** as a shelf does, however long it's held and whatever other fingers are down. Only a mouse's main button presses it, and Enter, Space and a screen reader each work it once. A finger that slides on a key doesn't scroll the page. While one that began elsewhere is scrolling it, the browser reports no press, on a key or a shelf.
- **A call waits 0.75 s before it stands,** on the scene's clock, while the shelves run on. Until then, a third shelf takes the place of the newer of the two and starts the wait again, a tap on either of the two lets that one go, and Escape lets both go. Once it stands it's final, and the scene ends.
- **The replay** tips the floor over and makes time its height, so that each shelf sweeps out a tube and only two of the tubes touch. Choose a pair to see how narrowly it missed, drag to turn the floor, or wind the clock. The answer's two tubes stay bright, whichever pair is chosen. Letters that would cover each other step aside, and a stem ties each to its tube.
- **The summary** comes after nine scenes, which grow from four shelves to ten. Each mix of three crossing angles and three speed gaps is the answer once. It ranks the bands by the share of their collisions that you missed. A safe pair that you called is marked and counted as a false alarm, but doesn't rank. Its table names each scene's right pair.

About a call that's waiting:

- **The wait never runs past the eight seconds.** The safety brakes can't be put off, so a call that's completed after 7.25 s stands at 8 s, and earns what it was worth at its tap. There's less time to change such a call, and a wrong one is a false alarm.
- **The wait costs nothing.** The points, the time to spare and the summary's times go by the tap that completed the call. "Worth" stays at that tap's figure. "Brakes in" runs on, and goes back to the time to spare when the call stands.
- **Nothing shows or sounds whether it's right, and nothing is saved,** until it stands. A call that's changed, let go or left by a reload leaves no trace in the score, the summary, the history or a level.
- **Each tap sounds one note:** that for holding if it chooses a shelf, even in place of another, and that for letting go if it lets one go. Escape is silent.

Your best score and your last 20 shifts are kept in the browser. `?shift=7` in the address always gives the same nine scenes, which is how "Challenge a friend" works.

- **A shift counts only once.** The browser remembers its number when its first scene ends, by a call that stands or by the brakes, even if you then leave. A play is a repeat if the number was already remembered at that moment, by any tab. A repeat plays as usual, but never changes your best score or your history, and its link, its summary and its challenge say so.
- **The newest 500 numbers are remembered,** and a repeat doesn't renew one. A random shift never gets one of them. A forgotten shift counts again, and a first play counts even if its number is forgotten before it's finished. So two first plays of a forgotten shift may both count.
- **"New best!" stands only beside this shift's score.** Once another tab has beaten that, the summary says "Your best" and the higher one. A tie changes nothing. A player's first saved shift is never "New best!", since it has none to beat.
- **The record trusts its player, and doesn't stop deliberate cheating.** A shift that's reloaded before its first scene ends still counts, as does one whose answers were learned in another tab. The browser's question before leaving pauses a scene, with the shelves showing.
- **A half-played shift can't be resumed.** The browser is told to ask before you leave one, though a phone may drop the tab without asking.
- **A hidden tab pauses the scene,** and a call's wait with it. A gap between frames counts for a quarter of a second at most, so below four frames a second the shelves run slow.
- **Calls are timed by the frame.** Two calls in one frame earn the same.
- **Gaps end at the floor's edge.** The replay measures a pair's gap until one shelf's center leaves the floor, and says so if they were still closing.

### On the screen

- **No notice covers a scene or a replay.** The challenge's notice shows only on the summary, one at a time, and is gone for good once you leave. If the browser answers after you've left, none shows. The notice that a save failed has its own place under the top bar, or after the panel during a scene.
- **No notice offers a key or a button that does nothing.** Each is announced, and has only its words and the button that closes it, which Tab reaches.
- **Large text keeps its size.** With font sizes from 16 to 24 pixels, on upright phones 360 pixels wide or more, no screen scrolls sideways, the replay's slider is at least 100 pixels wide, and the countdown's bar at least 40. Rows wrap to make room, and the grid of drills may become one column. With large text you may have to scroll down to the keypad, or to a replay's verdict. A scene starts at the top of the page.
- **The keys and the floor stay still while you can make or change a call.** On those phones and at those font sizes, choosing a shelf, changing a call and letting go move neither, however far you've scrolled, and nor does the shelves' own motion. The prompt shows whole, and keeps room for two lines if "Which two will meet?" needs them. The keys may drop a line once the eight seconds are up. A failed save's notice is the one exception: the page scrolls to it if you switch the sound and that can't be saved, and gets shorter when you dismiss it.
- **In a high-contrast theme,** the chosen row and keys take the theme's highlight, and the drawings keep their own colors on a dark ground. A scene's mark is filled if it was spotted, struck through if it was missed, and thickly outlined while it's played.

### Drills

"Drills", on the first screen and the summary, opens a grid of the nine kinds of crossing. A drill is nine fresh random scenes whose answers are all of one kind, and it's played as a shift is. It never changes your best score, your history or the remembered numbers, and never shows a shift's scene.

- **The suggested kind** has the most missed collisions in the saved history. Ties go to the lowest level, then the narrowest angle, then the smallest speed gap. With no misses, none is suggested.
- **Each kind has a level,** which starts at 3. Level N has the shelves and the least decoy gap of a shift's scene N.
- **Two right calls in a row raise the level by one,** up to 9, and a wrong or late call lowers it by one, down to 1. The count of right calls restarts after every two, after a mistake, and with each drill.
- **The level is saved as each scene ends,** so the page doesn't ask before you leave a drill. Tabs that drill different kinds both keep their progress. Tabs that drill the same kind share its level: each counts its own right calls, moves the level from wherever it then is, and deals its next scene at the newest level.
- **Every scene has a look-alike,** so that knowing the kind doesn't give the answer away. That's two other shelves of the same kind, still closing at eight seconds, whose gap in the replay is at most 1.5 times the level's least gap. The replay always lists and marks one, which is the narrowest if there are several.
- **A drill is finished when its ninth scene ends.** Its last screen shows the levels at which that kind's newest ten finished drills ended.

## The rules that it keeps

### Proved

The proofs cover the game's rules, for shifts and drills alike. Three jobs that those rules rely on are only tested:

- **Running the page:** passing each tap and the time to the rules, showing and sounding what they say, and saving and loading at the right moments.
- **Measuring a pair's angle, its speed gap and its gap in the replay.** The summary and the drills are proved right for whatever those measurements say.
- **Finding a layout.** Each one is checked pair by pair, and thrown away if it fails. What's proved is that the check never passes a bad scene, and that no scene gets round it.

In every scene, at every whole millisecond of its clock:

- **There's exactly one collision course.** The answer's two centers reach the same spot of the floor at the same moment. No other pair touches in the first minute, and after that every shelf has left the floor for good.
- **Every decoy pair clears by 0.4 m or more** for that minute, outline to outline. That's half a shelf's width.
- **Every shelf is wholly on the floor** from the start until the brakes have stopped it.
- **No shelf changes speed or direction** until a call stands or the eight seconds are up.
- **The brakes always work.** No two shelves touch during play, whatever you do, and braking never moves a shelf backward.

When you make a call:

- **It stands 0.75 s after the tap that completed it,** or at eight seconds if that's sooner. Until then it has no verdict and no points, and taps and Escape change it as "How to play" says. Once it stands, it's final.
- **A slip leaves no trace in its scene.** Once you've replaced a wrong second shelf or let it go, the scene goes on exactly as if you'd never tapped it.
- **Only the right pair scores.** It earns the 100 to 1,000 points that it was worth at the tap that completed it, and nothing else changes the score.
- **Earlier calls earn more,** if they're 10 ms or more earlier on the scene's clock. Two calls in one frame tie.
- **A shift or a drill moves on one scene at a time,** and only once that scene has ended. A reload isn't covered: it starts over, and a shift that's reloaded before its first scene ends still counts.

In the summary and the history:

- **The summary counts fairly.** Each finished scene counts its collision once, as spotted or missed, and a wrong call adds one false alarm. Each of those is counted in its own band, once by angle and once by speed.
- **The worst bands are those with the greatest share of collisions missed,** ties included, whatever the false alarms. If you missed any collision, at least one band is picked, and otherwise none is.
- **Adding a shift to the history keeps the best score and the newest 20 shifts.**
- **"New best!" is only ever given with this shift's own score,** and just when the shift beat the best as it ended and no higher score has been saved since. Otherwise the figure is the saved best, or this shift's score if that counts and is higher. Noting that a shift beat the best as it ended is only tested.
- **A play is a repeat exactly when its number is already remembered.** A number stays remembered until 500 newer ones push it out, a repeat doesn't renew it, and a random shift never gets it. That a repeat stays out of your best score and your history is only tested.

In drills:

- **A scene has its level's number of shelves, an answer of the chosen kind, and a look-alike,** as "Drills" describes. Decoys are proved to clear by 0.4 m, and their level's wider gap is only tested.
- **A level starts at 3, and a scene's end moves it as "Drills" says,** by one at most. It rises only after two right calls in a row of one drill, and no other kind's level moves. Each kind keeps the levels at which its newest ten finished drills ended.
- **The suggested kind has the most misses,** with ties settled as "Drills" says. One is suggested whenever there's a miss, and otherwise none is.

### Only tested

- **The layouts.** That one is always found, for each kind at each level too, that many of its paths cross, that its decoys clear by their level's gap, and that ten links deal the scenes that they always have. At level 1, no one of a pair's letters, angle or speeds tells the answer from its look-alike more than about two times in three.
- **That the margin is visible.** Screenshots of one ten-shelf scene, on a desktop and a phone, are compared with the checked outlines to within a pixel, or about 2 cm. Each shelf has to reach its outline, and the floor has to show everywhere else, under nothing but faint lights, wheel tracks and a chosen shelf's ring.
- **That the page draws the courses that were checked,** and wheel tracks as long as a second and a half of travel. A test player who sees only the drawing finds the one collision in each scene of two shifts.
- **That the clock keeps real time.** `frame_gap` stays within a millisecond of it, from 24 to 1,500 frames a second and with uneven frames. The page's speed, points and deadline are read back at 60 and 144, though the test browser rounds those frames to whole milliseconds.
- **The controls and the screens.** That a tap takes the nearest shelf and a letter its own, on six keyboard layouts whose events are made by hand, and that no answer is shown before the round is over. In ten sizes of window, down to 320 pixels wide or 300 high, the whole floor shows, Tab reaches each of the replay's controls, and the summary fits, as do the grid of drills, a drill's kind and level, and its last screen. A whole drill is played by keyboard. With the usual 16-pixel text, on six upright phones 720 pixels high or more, the verdict, the answer's row and the button that leads on all show without scrolling. With larger text, the verdict or the keypad may need a scroll.
- **The keypad.** Three fingers, the mouse, Enter, Space and a bare click press and lift in a drawn order, on the keys and on the shelves, and each press has to be one tap at its own moment. Two of a mouse's buttons are tried in every order. No real screen reader has been tried. A bare click with a mouse's count, as some of them send, is dropped if it comes within half a second of a lift that had no click.
- **That the keys and the floor stay still.** Each kind of choice is made in two scenes of a shift and one of a drill, at every font size from 16 to 24 pixels, on eight phones, at the top of the page, at its foot and between. On three phones, a shift is also measured frame by frame, with each scene scrolled further. Nothing may move by more than a pixel.
- **Notices.** Each way out of the summary is tried with a clipboard that copies or refuses, and that answers before, during or after the time away. A shift is played with no room to save, in three sizes of window, and nothing may be on top of a scene or a replay. Each notice is raised and closed by a finger and by a key, and read back from the screen and from what Chromium gives a screen reader.
- **Large text and high contrast.** Each screen is measured at every font size from 16 to 24 pixels, on eight phones from 360 to 720 pixels wide. In Chromium's dark and light high-contrast themes, screenshots have to show the icons, bars and marks, and words need a contrast of 4.5 to 1, apart from disabled buttons and the replay's dimmed letters.
- **A waiting call.** A right one and a wrong one are read back side by side, frame by frame, with their notes. One that's changed, let go or left by a reload stays out of the summary, the history, the remembered numbers and a level. Letters, the keypad and a finger all change one.
- **The replay.** Its gaps, angles and speeds, and the shapes in its picture. It lists the four narrowest misses of 2.5 m or less, leaving out pairs that only move apart, and also the pair that was called and a drill's look-alike. No letter is under another or under a tag, or far from its tube, from any side or from above. Screenshots of one ten-shelf replay, on a desktop and a phone, have to show each tube, path and letter, and the answer's two tubes equally bright.
- **The summary.** Measuring a pair's angle and speed gap, turning the counts into a chart, a table and sentences, and saving the history as soon as a shift's score is final. Two tabs that finish different shifts together both count, though a browser can lose one of two saves that are only milliseconds apart.
- **Repeats.** Three tabs start, leave and finish shifts in a drawn order, and just each shift's first play may reach the record. A browser has no lock on its storage, so two tabs that end a first scene within milliseconds could both count it, or lose one of their numbers.
- **Drills.** That they leave the best score, the history and the remembered numbers alone, and what the grid and the last screen show. Each scene has its own random seed, whose type rules out every shift's number, so only a vanishing chance could make it a shift's scene. Tabs that drill together keep their progress, though a browser can lose one of two saves that are only milliseconds apart.
- **The sounds.** Which notes each event starts, and that none starts with the sound off.

The tests hear the notes through a fake speaker, so nothing checks what the browser makes of them.

## The code

| In site/src | |
|-|-|
| rules/ | Plain types and functions. Begin with scene.stet, round.stet, series.stet and tally.stet, which have most of the claims above. A series is nine rounds, dealt by shift.stet or drill.stet. drill_scene.stet checks a drill's scenes, and progress.stet has the levels and the suggestion. clearance.stet is the pair check, and planner.stet proposes the layouts |
| game.stet | Which screen is up, and the shift or the drill that's being played |
| views/ | The screens and their drawings. Their styles are in site/styles |
| player.tests | The test player |
| waiting.tests, keypad.tests | A call's wait, changing it, and the ways to press a key |
| repeats.tests | That a shift counts only once. rules/seen.stet has the remembered numbers |
| drills.tests | Choosing, playing and ending a drill |
| layout.tests, letters.tests | What has to show in a small window, and where the replay's letters go |
| views/floor.tests, tubes.tests | The pixel tests. The scripts in test/ run them, so `stet test` itself lists them as not tested. host/screenshots.py reads their screenshots |

The Python scripts in test/ play the built site in Chromium, through test/helpers/chromium.py. They check the notices, large text, that the keys stay still, high contrast and the mouse's buttons, since Stet's test tabs can't be given a font size, a theme, a clipboard that refuses or two buttons at once.

The claims are about the values in site/src/rules, apart from the one on a random shift's number. The compiler also limits which code may do four things:

- A frame's time reaches only `FrameClock`, which turns it into milliseconds by `frame_gap`, and the replay's easing.
- Only a `Shift` may call `scene_of`, which deals a shift's scenes, and only a `Shift` or a `Drill` may put a scene in play.
- Only game.stet may move a level.
- Only `sound.play` may send a tone to the speaker.

The page uses Stet's look, icons, data table, tabs, toasts, notices, shortcuts and gestures. The grid of drills is nine buttons, with no rows to sort, so it isn't a data table. The page leaves out extra/zoomable, which pans a flat picture where the replay has to turn a solid one, and widgets/tooltips, since the chart's marks are named by SVG's own titles, and listed under it for a keyboard or a finger.
