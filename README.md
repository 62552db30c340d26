# The Frost Dragon's Lake

This is a short game for a winter evening. A fox is on the wrong side of a dark lake, and you lead a dragon whose breath can freeze her a way home. Each puff drops seeds that shoot out into needles of ice, and the small pools that those enclose freeze into panes that she can cross. The breath is limited, so the game is to spend as little as you can.

## Winning the first night

Run this, and open http://127.0.0.1:8080 in a browser that has WebGPU.

    stet run

1. Click **Lead the dragon**. In a wide window the fox sits on a ledge at the left, and her lit den is at the right. The bar at the top shows 750 ft of breath.
2. Point at the water straight ahead of the fox, about twice her length from her. Press the mouse button, drag a little way toward the den, and keep holding for two seconds. Nine dots show where the seeds will fall, dashed lines show where their needles will run, and the pools that will freeze are tinted.
3. Let go. The needles race out, the pools freeze, and the fox walks as far as she can.
4. When she has sat down, do the same from where she is now. It usually takes four or five puffs to reach the far ledge.

She then walks into her den, and a card says "The fox is home", usually with two stars. The dragon takes a second breath and freezes what it can of the rest, until you click **Next night**.

## The rules

### Breath

- You lead the dragon by pointing. Holding draws a deeper breath, from three seeds to nine, dragging turns it, and letting go puffs it. The arrow keys and the space bar do the same, and Escape lets a breath go unused.
- Only the finger, mouse or key that drew a breath can puff it.
- Each foot of needle costs a foot of breath. The dim end of the bar is the cost of the puff that you're aiming and of any that are under way, so the bright part is what would be left.
- In the forecast, red needles are those that would melt. It keeps up with the geysers while you hold still.

### Ice

- Both ends of a needle grow until they strike ice that got there first, and two tips that reach a point together both stop. So a quick puff can head off a needle that's racing across open water.
- The shore, the two ledges and the kits' floes are ancient ice, which stops needles and costs no breath.
- A seed doesn't sprout on land, on ice or in warm water, and then it costs nothing.
- An enclosed pool of up to 7,500 square inches freezes once the needles round it and in it have stopped. A pane and its walls are there for good.
- A tip that has stopped stays stopped, even if the needle that it struck vanishes or the breath comes back.
- The fox fetches every kit before she goes home, and steps only between panes that share an edge. Any length of edge will do, so about one step in seventy looks as if it crosses a corner.

### Springs and geysers

- A spring ripples and steams. It swallows the whole of any needle that grows into it, and that breath is lost. A pool that holds its middle never freezes.
- A geyser sleeps for 4 seconds of the night's time and is awake for 3, and each starts at the same place in that round on every try. Asleep it's plain water, and awake it's a spring. At the very moment of a change, it's in its new state.
- As a geyser wakes, it swallows every needle that has a part in its circle and is growing at either end, even one that stops at that very moment. A needle that had already stopped is safe.
- A pane over a geyser's middle caps it, and it never wakes again. That pool only freezes while all the geysers in it sleep, so it stays open if they never do. A middle that's exactly on a needle belongs to the pool on its right, as the lake is drawn, or to the one below if the needle is level.
- A geyser's ring, which is drawn over the dragon, runs down to each change. Asleep it shows "zZ", and bubbles in its last second. Awake it's a spiked crown with a plume, and capped it's a snowflake.

### Taking back a puff

- **Take back the last puff**, or Z, works until just before 2 seconds of the night's time have passed, unless a pane has frozen along one of the puff's needles. It doesn't work while the dragon plays, or once the night has ended. Whenever it won't work, the button is dimmed.
- The puff's falling seeds never land, its needles vanish, and exactly their cost comes back, even if they've melted. A pool that was only waiting for them freezes. The same aim then drops the same seeds again.
- Nothing is wound back. The clock, the geysers, the fox and the other puffs carry on, and a held breath stays held.
- Only the latest puff can be taken back, and that doesn't open up the one before it. It may be the dragon's, if you take over in time.

### Nights and stars

- A night is won when the fox gets home. It's lost when the breath is gone, she can get no further, and no pool is still going to freeze.
- Winning earns one star, sparing a fifth of the breath earns two, and sparing two fifths earns three. The browser keeps your best for each night.
- You can watch the dragon play by itself. If it makes a puff of its own before the fox is home, the night earns no stars, even if you take that puff back, and the card says so. Just asking it to play costs nothing, and nor does taking back a puff of yours.
- There are ten handmade nights, and generated ones after those. Every night from the eighth on has a geyser. You can choose any of the first eleven, any that you've won, and the one after each of those.

### Buttons and windows

- The buttons also start the night again, set half or double speed, and turn off the sound. Each has a key, which "How to play" lists.
- Starting a night gives the lake the keys, and so does the take-back button, dimmed or not. Any other button keeps them, so the space bar presses it again until you click the lake or tab to it.
- A touch presses only the button that it came down on. Only the take-back button hears a second finger, so a palm can't start the night again while a breath is held.
- A night that begins in a tall window has its lake upright, and the lake keeps that shape if the phone is turned. It stays put in the middle of the window, and is drawn smaller where the buttons or the hint need the room.
- In a window up to 400 pixels wide, the buttons have a row of their own. On an upright phone, the winning card is at the top, under them.

## Known limits

- While a button's tooltip is showing, Escape may not drop a breath that the space bar holds.
- Dozens of take-backs slow the rest of a night, until it's started again.
- Stars go by the breath that's left on the frame when the fox gets home. So a needle that's still racing isn't charged in full, and the frame rate can change that a little.
- The card that ends a night may lie over the lake, and on an upright phone "Out of breath" covers the den.
- The lake has no ring to show when it has the keys.
- On a keyboard without Latin letters, the letter keys don't work, so use the buttons.

## What is proved

Ice grows along ten crystal axes, and lengths are counted in a unit so fine that no crossing is rounded. Two tips that meet head on can overlap by one unit, which is about half a billionth of an inch. These hold for any seeds, sown at any times, with time passed in steps of any size:

- **A needle stops exactly at the first ice that got there no later,** and stays stopped. Otherwise a tip grows at full speed, until its needle melts or is taken back, or the breath runs out.
- **Springs and geysers melt just the needles that the rules say,** and nothing else melts one. A circle's edge is good to a 25th of an inch.
- **A geyser keeps its place and its round until it's capped,** which is just when a pane covers its middle. That only happens while it sleeps.
- **Breath spent equals needle length laid,** counting needles that have melted, but not those that were taken back. The dragon gets no fresh breath until the fox is home.
- **A take-back returns exactly the puff's cost,** and never leaves more than there was before the puff. It removes that puff's needles and seeds alone, and leaves the clock, the fox and a held breath as they were. It can still save breath, since an older needle that the puff stopped stays short.
- **A puff can be taken back just when** it's the latest, it's under 2 seconds old, the night hasn't ended, and no pane has frozen along it. At any other time, asking changes nothing.
- **Each seed that the lake is given lands once, on time,** unless it's taken back, and becomes one needle if it can sprout there.
- **Only a fully enclosed pool can become a pane, and the lake keeps every pane.** Needles that have stopped run all round it and its islands, it's small enough without those, and it holds no spring's middle. Each pool is checked for this at run time, before it freezes.
- **The fox steps only between panes that share an edge.** Each step is checked for this at run time, and the game would panic rather than take any other.
- **A night has stars just when it's won before any puff of the dragon's own,** and nothing changes them once it has ended.
- **Each share of the breath works out at the stars that the rules say.** Recording a score keeps the better one, and leaves other nights alone. Saved stars beyond three count as three, and below none as none.
- **The nights that can be chosen are those that the rules say, and every generated night has a geyser.**

The proofs don't rule out a panic, such as an overflow, or a hang. They assume that the page's vars and the GPU behave as Stet's models say.

## What is only tested

- **The code round the proved rules** is only tested. It lays out each lake, aims a puff's seeds and starts its 2 seconds, runs the clock, gives the lake each seed, and decides when a night has ended and how much breath was spared.
- **The ice** comes out the same at any playback speed, though the panes may be listed in another order. The needles agree with a plain model of the race, and five nights of hasty puffs give recorded figures.
- **Every pool is found,** with all its islands, and none overlaps another. Each that should freeze does, once. A pane's area is only right if its outline doesn't cross itself, which rests on these tests too.
- **The fox** finds a way when there is one, and fetches every kit. She and her kits are drawn on the ice, within an inch.
- **The forecast** comes true, among geysers too, and is brought up to date at once after a take-back.
- **The nights can be won.** The steps above win the first, and the dragon wins the first twenty, wide or upright. The tests don't play later ones. The ninth night's geysers reach from shore to shore.
- **The page's** keys, buttons, touches, text, breath bar, list of nights and saving follow the rules above, and the dragon plays only when it's asked to. The picture shows the ice, the forecast, the creatures, the springs, the geysers and the den where they are.
- **The layout** has room for the name, the bar and the buttons from 320 to 1,000 pixels wide. Down to 568 by 320 and 320 by 568, on the first eleven nights, no button lies over the water during play, and no button or hint hides the fox on her ledge or the den. The winning card is one row below the lake at 575 by 350, and is clear of the den at 360 by 700.

Nothing tests how the sounds sound, and touch is only tested as Chromium emulates it.

## The code

The code is in site/src.

- `rules/` has the exact geometry, the ice and most of the claims, so start with rules/ice.stet.
- `play/` has the nights, the puffs and how the creatures move, and `scene/` draws them.
- `page/` has the controls, the frames, the sound and the saved stars.
- `page_tests/` has the page's tests by subject, with their helpers in harness.tests. Other tests are beside the code that they test.

The page uses Stet's look, icons, dialog, tooltips and shortcuts. It leaves toasts, because a night's hint and its result have to stay in view. The arrow keys and the space bar aren't shortcuts, because those don't hear a key being let go.

    stet prove    # proves the claims
    stet test     # takes a quarter of an hour or so, since the page's tests run on a software GPU
