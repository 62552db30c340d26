# Reviews

## 2027-01-08, at 1f70dbb

I found four small bugs, all in the page's controls and layout. I found none in the ice, the breath, the fox or the saved stars. The first question for the owner, below, will matter to more players than any of the bugs.

**What I tried**

- 4,000 random games on nights 1 to 23, wide and upright, with hasty puffs, repeated aims and take-backs. I checked that no needles cross, no panes overlap, each small pool freezes once, the breath adds up and the fox stays dry. I replayed some at a quarter of the frame length, and the same puffs and take-backs gave the same ice. The dragon won all of nights 1 to 40.
- The built page in Chromium, with a mouse, keys and emulated touch, from 320 to 1,150 pixels wide. That took in letting go over a button or outside the window, taking back twice, Caps Lock, keys in a dialog, turning the phone, and the cost of a frame in night 10's finale (at most 15 ms, not counting the GPU).
- In a test's tab: a hidden tab, a reload, saved stars that were cut short, full storage, and 150 random steps.
- I didn't try a real phone or GPU, or listen to the sound.

### Bugs, worst first

1. **Escape can fail to drop a breath, which is then puffed.**
   - Input: on night 1 at 1150 by 700, point at the middle of the lake and hold the space bar for 1.5 seconds. Tap the right arrow, and rest the mouse on "Take back the last puff" until its tooltip shows. Press Escape, and let go of the space bar.
   - Right: 750 ft are left, since README.md and "How to play" say that Escape lets a breath go unused. They are if the mouse rests just beside the button.
   - Seen: nine seeds fall, and 539 ft are left. It doesn't happen while the held space bar is still repeating, which the arrow key puts an end to.
2. **On a touch screen, the take-back button does nothing while a finger holds a breath.**
   - Input: on night 1 at 360 by 700, tap the middle of the lake. Half a second later, hold a finger on the lake. Half a second after that, tap the button with a second finger.
   - Right: 750 ft, with the breath still held. README.md says that a held breath stays held, and that the button is dimmed whenever a puff can't be taken back. A phone has no Z, and lifting the first finger makes a new puff, after which the slip is out of reach.
   - Seen: the button is lit, but the puff stays, with 719 ft left. With no finger on the lake, the same tap works.
3. **On a narrow phone, the first night's hint hides the den.**
   - Input: start night 1 at 320 by 568, with a touch screen.
   - Right: the den shows. README.md says that in a tall window the first night's controls hide neither the fox nor her den, and the ticket asks for windows 320 wide.
   - Seen: the hint takes three lines, from 487 pixels down, and covers all of the den but its roof. At 375 by 553 it covers the den's foot.
4. **On a touch screen, the winning card overlaps the buttons.**
   - Input: win night 1 at 360 by 700, with a touch screen. It's the same at 320 by 568 and 390 by 664.
   - Right: the card is under the buttons, as README.md says.
   - Seen: the buttons end 90 pixels down and the card begins at 82, so it cuts off their feet. They can still be pressed.

### For the owner to decide

README.md describes both of these, so I haven't counted them as bugs.

- **Should most puffs get less than the ticket's 2 seconds?** A puff can't be taken back once a pane has frozen along it, and that's the usual case.
  - On night 1, puff nine seeds, aimed east, 300 west of the middle. The button dims after 1.3 seconds. Z at 1.5 does nothing, and the puff costs its 133 ft.
  - The time was cut short for 457 of 500 random nine-seed puffs on the bare first lake, and for 28 of 500 taps.
  - In 50 games that the dragon played on nights 1 to 10, it was cut short for 250 of its 346 puffs, and for 113 of 346 taps made in their place. The shortest was just over half a second.
- **Is a free block a gain of breath?** The ticket says that no run of puffs and take-backs gains any. A refund is exact, but the needles that the puff stopped stay stopped.
  - On night 1, a tap in the middle leaves 664 ft. Tap 50 west of the middle 0.3 seconds after it, and press Z 1.5 seconds later, and it leaves 689. That could earn a star.
