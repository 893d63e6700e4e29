# Reviews

Since these were written, the first review's bugs 1, 3 and 4 and the second's bugs 1, 2 and 3 have been
fixed, except that a gap of under a grain and a half may still give way. The other findings are known limits.

## 2027-01-09, at commit 540b2d9

I found four bugs. None loses a ribbon or a blind round's pumpkin, and the picture had no fault.

**Tried.** I played the built site in Chromium, by mouse, keys and touch, in windows from 320 to 1366
pixels wide. That took in Undo, pictures, a blind dare, a 13-cut dare, damaged links and shelves, blocked
storage, two tabs, a frozen tab, Back, and 450 random steps with reloads. I also searched 84,000 carvings
of 12 cuts for shell that rises or passes through itself, and for a face that leaves its card, and found none.

Places are in grains from the pumpkin's middle, with y downward. Cuts are made in "Carve your own", and
are unturned and of size 5 unless it says otherwise.

### Bugs, worst first

**1. A piece that's cut off can stay, and one that isn't can fall.**

- *Input:* smiles of size 3 at (0, 10), and at (0, -12) turned 180°. Their tips cross at both ends.
  - *Right:* the shell between them falls out. SPEC.md says that any piece which is cut off does, and
    README.md leaves a thread only where cuts meet exactly.
  - *Seen:* it stays, and the page counts 2 openings. So it does with moons of size 2 at (0, 10), and at
    (0, -4) turned 180°, whose tips pass each other by 1.4 grains.
- *Input:* slots at (0, 15), and at (-15, 0) and (15, 0) turned 90°. Then slots of size 1 at (-13, -15) and
  (14, -15), whose ends are 0.6 of a grain apart.
  - *Right:* the middle stays, since README.md says "Cuts must overlap to cut through."
  - *Seen:* it falls out. Yet it stays with README.md's own two slots, which have no gap at all.

These are the faces that are judged, so a fix could change the portraits of dares that have been sent.

**2. If the browser resets its graphics, the pumpkin and the portrait go blank.**

- *Input:* open `?round=blind-7` with canvases on the graphics card, and restart Chromium's GPU process, as
  a driver's reset would. I used the DevTools command `Browser.crashGpuProcess`.
- *Right:* both are drawn again once the browser has restored the canvases. No one can play without them.
- *Seen:* the browser restored both, but they stayed empty, with no message. Stamping a cut brought the
  pumpkin back. The portrait was still empty after that and a nudge, while the judge could be called.

**3. Shell that has already fallen out falls out again.**

- *Input:* slots of size 9 at (0, -28) and (0, 28), and at (-28, 0) and (28, 0) turned 90°, which leave
  one empty square. Then stamp another slot of size 9 at (0, 0), in the hole.
- *Right:* nothing falls, since the piece fell out when it was cut off, and there's no shell there.
- *Seen:* two large slabs of shell appear in the empty hole, and tumble out. The openings are right.
- Likewise, take back the fourth slot while its piece is tumbling. The piece is back in the pumpkin, and
  a copy of it goes on falling.

**4. A turn is lost if the touch on its slider is interrupted.**

- *Input:* in round 1 on a touch screen, tap "Make cut 3" and drag Turn to 65°. Have the system cancel the
  touch (`touchcancel`) before the finger lifts. Wait three seconds, and reload.
- *Right:* the turn is taken back at once, as an interrupted drag on the pumpkin is, or else it's saved.
  README.md says that your cuts stay in the browser.
- *Seen:* the page goes on showing 65° and "27% alike". After the reload it has 0° and "34% alike", with
  no warning. Going to another round and back loses the turn too.

### For the owner to decide

README.md names each of these gaps. I tried them, and each could hurt a player.

- **A killed browser loses a ribbon.** I won round 1's blue, and killed Chromium just after the verdict.
  When it started again, the ribbon and the smile were gone.
- **Two tabs can lose a cut, even in different rounds.** With stamps 20 ms apart, one was lost in 5 tries
  of 5. At 100 ms none was, so a person would seldom meet it.
- **A blind dare's answer is one edit away.** Take "blind-" out of its link, and Hint gives the cuts.
- **The same hole can cost two of the five pumpkins.** A face with its smile at 180°, and then at -180°,
  was entered twice, for 52% each time. Those are the two ends of the Turn slider.
- **A mistyped link opens another dare, with no warning,** as when the ticket's link ends in "392405" in
  place of "382405".
- **A shelf that can't be read shows five unused pumpkins, with no warning.** I only got one by editing
  the browser's storage.

## 2027-01-09, second review, at commit cb498cb

I found six more bugs. The first three are on phones, and the last two are slight. None gives a wrong mark.

**Tried.** I played the released site in Chromium, and looked where the first review didn't: phones held
sideways, scrolling by touch, windows up to 3840 pixels wide, double clicks, held keys, keys in a slider's
drag, a verdict over another dialog, Back from another page, full storage, odd addresses and forced colors.
Touch was emulated, and not tried on a real phone.

In 60 random dares, the mark was within 1.5 points of a count of the card's pixels. In 300 random carvings,
mirrored cuts gave the mirrored face on day 10, and none of 290 cuts in their holes changed that day's openings.

Places and cuts are given as in the first review.

### Bugs, worst first

**1. Scrolling down to the judge can turn a cut, and so waste a blind round's pumpkin.**

- *Input:* on a touch screen of 390 by 664, open `?blind-dare=03001a16240500521624050636382405`. Cut
  triangles at (-28, -18) and (28, -18), and then the smile at (0, 16). Swipe straight up to reach
  "Call the judge", starting on Turn's track, four fifths of the way along. Call the judge.
- *Right:* the swipe only scrolls, and these cuts win the blue ribbon with 100%. A phone's player has to
  scroll past the sliders to reach the judge, and an entered pumpkin can't be taken back.
- *Seen:* the swipe also turned the smile to 115°, as the pumpkin left the screen. The mark was 35%, and
  a pumpkin was used. A plain slider on an empty page moves in the same way in Chromium.

**2. On a small phone held sideways, the pumpkin fills the screen and won't scroll away.**

- *Input:* on a touch screen of 667 by 375, open round 2 and tap Hint. Then swipe, to get to the cutters.
- *Right:* the page can be scrolled. The hint asks for the wedge at size 7, which takes the tools below.
- *Seen:* the stage is 643 by 555, so no cutter, slider, portrait or Undo is in sight. A swipe on the sky
  does nothing, and one on the pumpkin stamps a cut. Only the 12-pixel strip at the screen's side scrolls.

**3. On a wider phone held sideways, the judge's panel covers a blind round's portrait.**

- *Input:* open `?round=blind-80` on a touch screen of 844 by 340, or of 844 by 290 to allow for the
  browser's bars.
- *Right:* the whole portrait can be seen at once, as it can in the eight rounds at those sizes. It's all
  that a blind round gives the player to go by.
- *Seen:* it starts wholly hidden, and the panel follows the scrolling. At best 82% of it shows at once in
  the first window, and 56% in the second. Win `?round=blind-1` in the second, and at best 1% shows.

**4. A double click on the board of blind rounds cuts the pumpkin.**

- *Input:* in a window of 1366 by 768, open "Blind rounds" and double-click 35.
- *Right:* the round opens uncut, since the player never aimed at its pumpkin.
- *Seen:* it opens with a cut at (-1, -6), which is saved, and is still there after a reload.

**5. A turn that was taken back returns after a reload.** This is like the first review's bug 4, but by mouse.

- *Input:* in round 1, stamp the smile at (0, 16). Drag Turn to 70°, press W while still holding it, drag
  it back to 0° and let go. Wait three seconds, and reload.
- *Right:* the smile is as it was left, at 0° and "77% alike". README.md says that your cuts stay in the browser.
- *Seen:* it's at 70° and "34% alike", with no warning.

**6. One moon can make two openings.** This is like the first review's bug 1, but with a single cut.

- *Input:* a moon of size 3 at (0, 0), turned -155°.
- *Right:* one opening, since the cutter is one shape.
- *Seen:* a speck lies apart from one tip, and a screen reader is told "2 openings". There are two at 40 of
  the moon's 648 turns and sizes. No other cutter does it at (0, 0).

### For the owner to decide

Each of these may be deliberate, but could hurt a player. README.md names only the last.

- **"Start over" can't be undone once you've left the round.** I pressed it in "Carve your own", looked at
  round 2 and went Back. The carving was gone, and Undo was disabled.
- **Pause sends the judge away, with no word.** Call the judge on round 1's perfect face, pause, and play
  again. Day 10 comes with "100% alike", but no verdict or ribbon until the judge is called again.
- **"Blind" is unticked by a look at another round,** or by a reload. The link is then the one with hints.
- **A double click on a sagged pumpkin goes back and also stamps a cut.**
- **On a phone, "Next round" leaves the page scrolled down,** with the new round's name, brief and portrait
  above the top of the screen.
- **Progress that can't be read shows no cuts or ribbons, with no warning.** I only got that by editing the
  browser's storage.
