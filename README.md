# The Frost Dragon's Lake

A fox is on the wrong side of a dark lake. Lead a dragon over the water, and its breath drops seeds that shoot out into needles of ice. Small pools that the needles enclose freeze into iridescent panes, and the fox crosses them to gather her kits and get home. Then the dragon takes a second breath, and freezes what it can of the rest.

    stet run    # serves it at http://127.0.0.1:8080, for a browser that has WebGPU

- **Move** to lead the dragon. **Hold** to draw a deeper breath, from three seeds to nine. **Drag** while you hold to turn the puff, and **let go** to make it. The arrow keys and the space bar do the same, and Escape lets a breath go unused.
- Dashed lines show where the needles would run, red ones would melt in a spring, and tinted pools would freeze. The dim end of the breath bar is what it would cost.
- A needle that races across open water is dear, but a quick puff in its path can head it off.
- Getting the fox home earns one star. Sparing a fifth of the breath earns two, and two fifths three. The browser keeps your best.
- There are seven handmade nights, and generated ones after those. You can play at half or double speed, or watch the dragon play by itself, which earns no stars.

## Its rules

Ice grows along ten crystal axes, and lengths are counted in a unit so fine that any two needles cross at a whole number. So "exactly" below means that nothing is rounded.

These are **proved**, for any seeds, sown at any times, with time passed in steps of any size:

- **A needle stops exactly at the first ice that got there before it.** No tip ever passes a point that other ice reached first or at the same moment, unless that ice has since melted, and a tip that strikes ice stops exactly on it. Any other tip keeps growing at full speed, unless its needle has melted or the breath has run out.
- **Breath spent equals needle length laid,** counting needles that have since melted.
- **Only a fully enclosed pool can become a pane.** A pane's rim is a closed loop, every side of it lies along a needle that has stopped and hasn't melted, and that stays so. Its area, as `Pool.area` measures it, is at most 7,500 square inches. Each pool is checked for this before it freezes.
- **The fox steps only between panes that share an edge,** and a corner isn't enough. Each step of her trail is checked for this, and is allowed whenever they do share one.

These are **only tested**:

- The whole lake comes out the same at any playback speed, and agrees with a plain model of the race.
- Pools are found and measured rightly, and each one that's small enough does freeze, once.
- Needles melt at a spring's edge, to a twentieth of an inch, and a pool with a spring in it stays open.
- The fox finds a way when there is one, and the place where she's drawn stays off the water.
- The forecast of a puff comes true, and the first twelve nights can be won. Later ones haven't been tried.
- The picture shows the needles, panes, forecast, dragon, foxes, springs and den where they are, and the page's text is right. Nothing tests how the sounds sound.

## Where the brief was silent

- Two tips that reach a point at the same moment both stop.
- A spring swallows the whole needle, and its breath isn't given back. Needles that had already struck it stay where they stopped.
- A pool waits to freeze until the needles round it and in it have stopped, since one could yet be swallowed.
- Seeds don't sprout on land, on ice or in a spring, and those cost nothing.
- The shore, the two ledges and the kits' floes are ancient ice, which stops needles and costs no breath.

## The code

It's in site/src. `rules/` has the exact geometry, the ice and the claims, so start with rules/ice.stet. `play/` has the nights, the puffs and how the creatures move. `scene/` draws, and `page/` has the controls, the sound and the saved stars.

The page uses Stet's look, icons, dialog, tooltips and shortcuts. It leaves toasts, because a night's hint and its result have to stay in view. The arrow keys and the space bar aren't shortcuts, because those don't hear a key being let go.

    stet prove    # proves the claims
    stet test     # takes a few minutes, since the page's tests draw with a software GPU
