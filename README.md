# The Frost Dragon's Lake

A fox is on the wrong side of a dark lake. Lead a dragon over the water, and its breath drops seeds that shoot out into needles of ice. Small pools that the needles enclose freeze into iridescent panes, and the fox crosses them to gather her kits and get home. Then the dragon takes a second breath, and freezes what it can of the rest.

    stet run    # serves it at http://127.0.0.1:8080, for a browser that has WebGPU

- **Move** to lead the dragon. **Hold** to draw a deeper breath, from three seeds to nine. **Drag** while you hold to turn the puff, and **let go** to make it. The arrow keys and the space bar do the same, and Escape lets a breath go unused. Only the finger, mouse or key that drew a breath can puff it.
- Dashed lines show where the needles would run, red ones would melt in a spring or a geyser, and tinted pools would freeze. That keeps up with the geysers while you hold still. The dim end of the breath bar is what it would cost, along with any puff that's still under way.
- A needle that races across open water is dear, but a quick puff in its path can head it off.
- Getting the fox home earns one star. Sparing a fifth of the breath earns two, and two fifths three. The browser keeps your best.
- A night loses its stars only once the dragon has made a puff of its own before the fox is home, even if that puff is then taken back. The winning card then says so. Just asking the dragon to play costs nothing.
- There are ten handmade nights, and generated ones after those. Every night from the eighth on has a geyser. You can choose any of the first eleven, any that you've won, and the one after each of those. You can play at half or double speed, or watch the dragon play by itself.
- Each button has a key, which "How to play" lists. On a keyboard without Latin letters, the buttons serve in place of the letter keys.

## Taking back a puff

**Take back the last puff**, or Z, undoes a slip. It works from letting go of a puff until just before 2 seconds of the night's own time have passed, and costs no stars.

- **The puff's falling seeds never land, and its needles vanish.** Exactly the breath that they cost comes back, even for one that has been swallowed.
- **Nothing is wound back.** The clock, the geysers, the fox and the other puffs carry on, so a needle that the puff had stopped stays stopped. A breath that's being held stays held, and while one finger holds it, another can tap the button.
- **Only the latest puff can be taken back,** and that doesn't open up the one before it. The same aim then drops the same seeds again.
- **It's too late once a pane has frozen along one of the puff's needles,** even within the 2 seconds. The lake keeps every pane, and every pane keeps its walls, since the fox may be on her way to it.
- **It isn't offered** while the dragon plays by itself, or once the night is won or lost. Whenever a puff can't be taken back, the button is dimmed and Z does nothing. After a click on the button, dimmed or not, the lake has the keys.

## Geysers

A geyser is a spring that you can slip past with a well-timed puff, and then seal under the ice.

- **It sleeps for 4 seconds and is awake for 3,** by the night's own clock. Each starts at its own place in that round, the same on every try. At the very moment of waking it's awake, and at the very moment of falling asleep it's asleep.
- **Asleep, it's plain water. Awake, it's a spring,** which refuses seeds and swallows a needle whose tip grows into it.
- **As it wakes, it swallows every needle that has any part in its circle and is still growing** at either end, even one whose last tip stops at that very moment. A needle that had already stopped is safe for good.
- **A pane over its middle caps it,** and it never wakes again. A pool that holds its middle freezes by the usual rules, but only while it sleeps, so one that's ready sooner freezes as it falls asleep. A night isn't lost while a pool is still going to freeze. Plain springs can't be capped.
- **Its ring runs down to each change,** and is drawn over the dragon. Asleep it shows "zZ", and bubbles in its last second. Awake it's a spiked crown with a plume, and capped it's a snowflake. A spring has none of those, and only ripples and steams.

## Its rules

Ice grows along ten crystal axes, and lengths are counted in a unit so fine that any two needles cross at a whole number. So "exactly" below means that no crossing is rounded. Two tips that meet head on along one line can overlap by one unit, which is about half a billionth of an inch.

These are **proved**, for any seeds, sown at any times, with time passed in steps of any size:

- **A needle stops exactly at the first ice that got there before it,** or at the same moment, and stays stopped. The shore and the floes count as ice from the start, and a needle no longer counts once it has melted or been taken back. Otherwise a tip grows at full speed, until its needle melts or is taken back, or the breath runs out.
- **A needle melts at a spring or a geyser, and nowhere else.** A spring melts it as a tip grows in, by a 25th of an inch at most.
- **A geyser swallows every growing needle that has a part in its circle while it's awake,** and no others. A needle is safe if both its ends had already stopped. The circle's edge is good to a 25th of an inch. A geyser keeps its place, and its round of 4 seconds asleep and 3 awake.
- **A geyser is capped just when a pane covers its middle,** which only happens while it sleeps. It never wakes again.
- **Breath spent equals needle length laid,** counting needles that have since melted, but not those that were taken back. Apart from what a take-back returns, the dragon gets no more until the fox is home.
- **Taking back a puff returns exactly the breath that it cost,** so it never leaves more than there was before the puff. It removes that puff's needles and falling seeds and no others, and leaves the clock, the fox and a held breath alone. It can still save breath, since an older needle that the puff stopped stays short.
- **A puff can be taken back just when** it's the latest, it's under 2 seconds old, the night isn't won or lost, and no pane has frozen along its needles. Taking it back doesn't open up the one before it. At any other time, asking changes nothing.
- **Each seed that the lake is given lands once, on time,** and becomes one needle, unless it falls on land, on ice, in a spring or in a geyser that's awake. No seed is lost before it's due, unless its puff is taken back.
- **Only a fully enclosed pool can become a pane.** Needles that have stopped run all round it, and round any islands of ice in it, and they stay there for good. Its area, less those islands, is at most 7,500 square inches, and no spring has its middle in it. Each pool is checked for all this at run time, before it freezes.
- **The lake keeps every pane,** unchanged.
- **The fox steps only between panes of the lake that share an edge.** Any length of edge will do, but a corner won't. Each step is checked for this at run time, and the game would panic rather than take any other.
- **Sparing a fifth of the breath works out at two stars, two fifths at three, and less at one.** Recording a score keeps the better one, and leaves other nights alone. Saved stars beyond three count as three, and below none as none.
- **A night earns stars just when it's won and the dragon has made no puff of its own by then.** Taking that puff back doesn't return them. Nothing else that the dragon or the player does costs them, and nothing changes them once the night has ended.
- **The nights that can be chosen** are the first eleven, any that you've won, and the one after each of those.
- **Every generated night has a geyser.**

**Where the proofs stop.** They cover the rules, but not all of the code that feeds them or acts on their answers. That code is only tested. It lays out each night's shore, floes, springs and geysers, makes a puff and starts its 2 seconds when you let go, gives the lake each seed as it falls due, and decides when a night is won or lost and how much breath was spared. The page's buttons, keys, layout, list of nights and saving are only tested too, and so is letting the dragon play only when it's asked to.

The proofs say nothing of where a puff's seeds are aimed, how fast the night's clock runs, or what's drawn, which includes where the fox is seen to walk. They don't rule out a panic, such as an overflow, or a hang. They assume that the page's vars and the GPU behave as Stet's models say.

These are **only tested**:

- The needles, the panes' shapes and the capped geysers come out the same at any playback speed, though the panes may be listed in another order. The needles agree with a plain model of the race.
- Every pool is found, with all its islands, and none overlaps another. A pane's area is only right if its outline doesn't cross itself, and that rests on these tests too.
- Each pool that's small enough and has no spring does freeze, once, as soon as any geysers in it sleep. The night isn't lost while one waits.
- The fox finds a way when there is one, and fetches every kit before she goes home. She's drawn within an inch of her trail's last two panes, and stays off the water. Her kits stay off it too, keep up with her, and get home.
- The forecast of a puff comes true, and keeps up with the geysers. The dragon waits for its moment among them, and wins the first twenty nights, wide or upright. The tests don't play later ones.
- A night in which nothing is taken back plays as it did before puffs could be, going by figures that were recorded then for five nights.
- After a take-back, the same aim drops the same seeds, a held breath's forecast is brought up to date at once, and stars are earned as usual. The needles leave a shimmer, and then bare water. The button is dimmed when it should be, as while the dragon plays, and gives the lake the keys.
- The ninth night's geysers reach from shore to shore.
- A night's stars go by the breath that was really left, and the page saves them, keeps the best, and gives none if the dragon made a puff. Asking it to play costs none, at any point in a night.
- The picture shows the needles, panes, forecast, dragon, foxes, springs and den where they are, and forecast needles that would melt are red. A geyser shows its ring, bubbles, plume and snowflake when it should, and its ring shows over the dragon. The page's text and its breath bar are right.
- A stray touch, click or key doesn't puff a breath that's being held. The night's name, the breath bar and the buttons don't overlap, in a window from 320 to 1,000 pixels wide. At 575 by 350, the winning card is one row, below the lake. At 360 by 700, it's clear of the den on the first eleven nights.
- A touch presses only the button that it came down on, and not one that appears under it as the welcome goes, a night is won, or a dialog opens or closes. A second finger can take back a puff, whatever is holding a breath.
- During play, no part of a button lies over the water, down to 568 by 320 and 320 by 568, even after the phone is turned. Neither the hint nor those buttons hide the den, or the fox on her ledge. The page is tried on the first eleven nights, and the fitting of the lake on generated ones.
- In a tall window the lake stands upright.

Nothing tests how the sounds sound. Touch is only tested as Chromium emulates it.

## Where the brief was silent

- Two tips that reach a point at the same moment both stop.
- A spring or a geyser swallows the whole needle, and its breath isn't given back. Needles that had already struck it stay where they stopped.
- A pool waits to freeze until the needles round it and in it have stopped, since one could yet be swallowed.
- Seeds don't sprout on land, on ice, in a spring or in a geyser that's awake, and those cost nothing.
- The shore, the two ledges and the kits' floes are ancient ice, which stops needles and costs no breath.
- A pool that holds the middles of several geysers freezes when they're all asleep. If they never are, it stays open, and doesn't keep the night from being lost.
- A geyser's middle that's exactly on a needle belongs to the pool on its right, as the lake is drawn, or to the one below if the needle is level.
- A shared edge has no least length. So about one step in seventy crosses one that's under an inch long, and looks like a corner.
- Stars go by the breath that's left on the frame when the fox gets home. So a needle that's still racing isn't charged in full, and the frame rate can change that a little.
- The dim end of the breath bar counts the puffs that are under way as well as the one that's aimed, so that the bright part is what would really be left.
- Taking back a puff or starting a night gives the lake the keys. Any other button keeps them, so the space bar presses it again until you click the lake or tab to it. The lake has no ring to show when it has them.
- A puff can head off an older needle and then be taken back, and that needle stays stopped. So do tips that stopped because the puff used up the breath.
- A pool that was only waiting for a puff's needles to stop freezes as they're taken back.
- A player who takes over from the dragon can take back its last puff, if that's still in time.
- Only the take-back button hears a second finger, so a palm can't start the night again while a breath is held.
- The lake stays in the middle of the window, and is drawn smaller where the buttons or the hint need the room. It stays put all night. The card that ends a night may lie over it, and on an upright phone "Out of breath" covers the den.
- In a window up to 400 pixels wide, the buttons have a row of their own. On an upright phone, the winning card is at the top, under them.
- When a phone is turned, the lake stays as it lay when the night began, and is drawn smaller.

## The code

It's in site/src. `rules/` has the exact geometry, the ice and the claims, so start with rules/ice.stet. `play/` has the nights, the puffs and how the creatures move. `scene/` draws, and `page/` has the controls, the sound and the saved stars.

The page uses Stet's look, icons, dialog, tooltips and shortcuts. It leaves toasts, because a night's hint and its result have to stay in view. The arrow keys and the space bar aren't shortcuts, because those don't hear a key being let go.

    stet prove    # proves the claims
    stet test     # takes a quarter of an hour or more, since the page's tests draw with a software GPU
