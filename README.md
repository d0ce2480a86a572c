# Which Shelves Will Meet

Robot shelves glide across a warehouse on straight courses. Many paths cross, but only one pair is headed for the same spot at the same moment. Find it before the safety brakes do.

It's a web page of HTML and SVG, written in Stet. Stet's pages are experimental, and this one has been tried only in Chromium.

    stet run --watch    # serves it at http://127.0.0.1:8080, and needs Node 22.15 or later
    stet prove          # proves the claims
    stet test           # runs the tests, some of them in Chromium
    stet release        # writes the site to site/dist

## How to play

- **Tap two shelves,** or type their letters. Tapping a shelf again lets it go, as does Escape. You get one call, and eight seconds. A right call earns from 1,000 points down to 100, and a wrong or late one earns nothing.
- **The replay** tips the floor over and makes time its height, so that each shelf sweeps out a tube and only two of the tubes touch. Choose a pair to see how narrowly it missed, drag to turn the floor, or wind the clock.
- **The summary** comes after nine scenes, which grow from four shelves to ten. Each mix of three crossing angles and three speed gaps is the answer once. You count as fooled by a collision course that you didn't call in time, and by a safe pair that you did call.

Your best score and your last 20 shifts are kept in the browser, but a shift that's half played isn't. `?shift=7` in the address always gives the same nine scenes, which is how "Challenge a friend" works. A scene's clock waits while its tab is hidden.

## The rules that it keeps

These are proved, for every scene and at every whole millisecond. The page draws no other moments.

- **There's exactly one collision course.** The answer's two centers reach the same spot at the same moment, and no other pair touches in the first minute.
- **Every decoy pair clears by 0.4 m or more** for that minute, from any point of one shelf's outline to any point of the other's. That's half a shelf's width.
- **No shelf changes speed or direction** until the player has answered or the eight seconds are up.
- **The brakes always work.** No two shelves touch during a round, whatever the player does.
- **Only the right pair scores, and earlier calls earn more.** A call that's 10 ms earlier always does. A call is final, and can't be made after the deadline.

The first two hold because every scene is checked pair by pair when it's made. What's proved is that the check never passes a bad scene, and there's no other way to make one. A layout that fails is thrown away.

These are only tested:

- That a layout is always found, that many of its paths cross, that its shelves stay in view until they stop, and that they've left the floor within the minute.
- That the page draws the outlines and courses that were checked. A test player who sees only the drawing finds the one collision in each scene of two shifts.
- The gaps, angles and speeds that the replay shows, and its picture. A gap is measured while both shelves are on the floor.
- The summary's counts, chart, table and sentences, and what's saved.

Nothing checks how the sounds sound.

## The code

| In site/src | |
|-|-|
| rules/ | Plain types and functions. Begin with scene.stet and round.stet, which have the claims above. clearance.stet is the pair check, and planner.stet proposes the layouts |
| game.stet | Which screen is up, and the shift that's being played |
| views/ | The screens and their drawings. Their styles are in site/styles |
| player.tests | The test player |

The page uses Stet's look, icons, data table, tabs, toasts, shortcuts and gestures. It leaves out extra/zoomable, which pans a flat picture where the replay has to turn a solid one, and widgets/tooltips, since the chart's marks are named by SVG's own titles and a scene's figures are all in its replay.
