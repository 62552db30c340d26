# Reviews

## 2027-01-08, at 1f70dbb

I found four small bugs, all in the page's controls and layout. I found none in the ice, the breath, the fox or the saved stars. The first question for the owner, below, will matter to more players than any of the bugs.

**What I tried**

- 4,000 random games on nights 1 to 23, wide and upright, with hasty puffs, repeated aims and take-backs. I checked that no needles cross, no panes overlap, each small pool freezes once, the breath adds up and the fox stays dry. I replayed some at a quarter of the frame length, and the same puffs and take-backs gave the same ice. The dragon won all of nights 1 to 40.
- The built page in Chromium, with a mouse, keys and emulated touch, from 320 to 1,150 pixels wide. That took in letting go over a button or outside the window, taking back twice, Caps Lock, keys in a dialog, turning the phone, and the cost of a frame in night 10's finale (at most 15 ms, not counting the GPU).
- In a test's tab: a hidden tab, a reload, saved stars that were cut short, full storage, and 150 random steps.
- I didn't try a real phone or GPU, or listen to the sound.

### Bugs, worst first

1. **Escape can fail to drop a breath, which is then puffed.**
   - Input: on night 1 at 1150 by 700, point at the middle of the lake and hold the space bar for 1.5 seconds. Tap the right arrow, and rest the mouse on "Take back the last puff" until its tooltip shows. Press Escape, and let go of the space bar.
   - Right: 750 ft are left, since README.md and "How to play" say that Escape lets a breath go unused. They are if the mouse rests just beside the button.
   - Seen: nine seeds fall, and 539 ft are left. It doesn't happen while the held space bar is still repeating, which the arrow key puts an end to.
2. **On a touch screen, the take-back button does nothing while a finger holds a breath.**
   - Input: on night 1 at 360 by 700, tap the middle of the lake. Half a second later, hold a finger on the lake. Half a second after that, tap the button with a second finger.
   - Right: 750 ft, with the breath still held. README.md says that a held breath stays held, and that the button is dimmed whenever a puff can't be taken back. A phone has no Z, and lifting the first finger makes a new puff, after which the slip is out of reach.
   - Seen: the button is lit, but the puff stays, with 719 ft left. With no finger on the lake, the same tap works.
3. **On a narrow phone, the first night's hint hides the den.**
   - Input: start night 1 at 320 by 568, with a touch screen.
   - Right: the den shows. README.md says that in a tall window the first night's controls hide neither the fox nor her den, and the ticket asks for windows 320 wide.
   - Seen: the hint takes three lines, from 487 pixels down, and covers all of the den but its roof. At 375 by 553 it covers the den's foot.
4. **On a touch screen, the winning card overlaps the buttons.**
   - Input: win night 1 at 360 by 700, with a touch screen. It's the same at 320 by 568 and 390 by 664.
   - Right: the card is under the buttons, as README.md says.
   - Seen: the buttons end 90 pixels down and the card begins at 82, so it cuts off their feet. They can still be pressed.

### For the owner to decide

README.md describes both of these, so I haven't counted them as bugs.

- **Should most puffs get less than the ticket's 2 seconds?** A puff can't be taken back once a pane has frozen along it, and that's the usual case.
  - On night 1, puff nine seeds, aimed east, 300 west of the middle. The button dims after 1.3 seconds. Z at 1.5 does nothing, and the puff costs its 133 ft.
  - The time was cut short for 457 of 500 random nine-seed puffs on the bare first lake, and for 28 of 500 taps.
  - In 50 games that the dragon played on nights 1 to 10, it was cut short for 250 of its 346 puffs, and for 113 of 346 taps made in their place. The shortest was just over half a second.
- **Is a free block a gain of breath?** The ticket says that no run of puffs and take-backs gains any. A refund is exact, but the needles that the puff stopped stay stopped.
  - On night 1, a tap in the middle leaves 664 ft. Tap 50 west of the middle 0.3 seconds after it, and press Z 1.5 seconds later, and it leaves 689. That could earn a star.

## 2027-01-08, second review, at 8add29a

I looked where the first review didn't, and found three small bugs. Like that one, I found none in the ice, the breath, the fox or the saved stars. The code hasn't changed since, and I didn't try its four bugs again.

**What I tried**

- Later nights, wide and upright. On nights 1 to 20,000 every ledge and floe is frozen, and every spring and geyser is in open water. The dragon won each of nights 1 to 1,000 at its first try, and each finale came to rest.
- 1,000 random games aimed along the shore and at panes' corners, with take-backs and uneven frames. Each forecast that I left to play out came true.
- The built page in Chromium: the welcome, phones on their sides, tablets, windows from 1 to 5,120 pixels wide, double clicks, blocked storage, a crash of the GPU's process, 300 take-backs in one night, and 2,480 random actions.
- The sound, recorded through nights 7 and 10 and their finales. It peaks at 0.36 of full scale, and it starts on a touch screen too.
- A night that had been open for 24 hours, in a scratch build that allows longer frames. The dragon won it as usual.
- Touch was emulated, and the GPU was in software. I didn't try Safari or Firefox, or listen to the sound.

### Bugs, worst first

1. **A touch on the welcome can press a button that wasn't there, and forfeit the night's stars.**
   - Input: open the page at 360 by 700, with a touch screen. Tap the trees under the title, 180 pixels across and 68 down.
   - Right: night 1 starts with the player leading, as it does for a mouse click there, or a tap at 180 and 300. The welcome shows no button at that place.
   - Seen: night 1 starts with "Let the dragon play" switched on. Eight seconds later the dragon has spent 125 ft, and the night can earn no stars unless it's started again. Taps 130, 230 and 280 across press the speed, sound and night list buttons. It also happens at 390 by 664, and on a tablet at 768 by 1024.
2. **On a small phone on its side, a tap on open water can start the night again.**
   - Input: on night 4 at 568 by 320, with a touch screen, tap 110 pixels across and 160 down, and let it settle at 783 ft. Then tap the dark water at 362 and 53, below the restart icon.
   - Right: a puff falls there, or the buttons keep off the water. Nothing is drawn there but the lake.
   - Seen: the ice is gone, with 900 ft, and there's no getting it back. The button reaches 57 pixels down, and the water begins at 38. It lies over water on 7 of the first 11 nights at that size, and on 4 of them at 667 by 331.
3. **Each take-back leaves the rest of the night slower.**
   - Input: on night 8 at 575 by 350, puff nine seeds, aimed east, 215 west of the middle, and press Z 0.8 seconds later. Do that 50 times. Then hold a full breath there for 4 seconds, at 60 frames a second.
   - Right: it runs as smoothly as at first, since the lake is bare again, with 700 ft. At first, none of the 240 frames takes longer than its 16.7 ms, and a slow one takes 5.
   - Seen: 73 of the frames run over, and a slow one takes 21 ms. After 30 take-backs 19 run over, and after 100 a slow one takes 39 ms. Starting the night again cures it. Those times are a desktop processor's, with the GPU's drawing left out, so a phone would probably stutter sooner.

### For the owner to decide

- **Should a stray W cost a win that the player has already made?** README.md says that watching the dragon earns no stars, and a test asks for that even if the player takes over at once.
  - On night 1, finish the floor with 173 ft left. While the fox is walking home, press W, and press it again a tenth of a second later. The dragon makes no puff.
  - The card says "173 ft of breath to spare", but has no stars and doesn't say why, and the win isn't saved. Without the W it earns two stars.
- **Should Z work on a keyboard that doesn't type Latin letters?** With a Russian layout's key event, the Z key takes nothing back. The button is then the only way.

README.md also says that any button but "Take back the last puff" keeps the keys. "Start this night again" and a night in the list give them to the lake too, which does no harm.
