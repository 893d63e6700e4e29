# Reviews

## 2027-01-09, at commit 540b2d9

I found four bugs. None loses a ribbon or a blind round's pumpkin, and the picture had no fault.

**Tried.** I played the built site in Chromium, by mouse, keys and touch, in windows from 320 to 1366
pixels wide. That took in Undo, pictures, a blind dare, a 13-cut dare, damaged links and shelves, blocked
storage, two tabs, a frozen tab, Back, and 450 random steps with reloads. I also searched 84,000 carvings
of 12 cuts for shell that rises or passes through itself, and for a face that leaves its card, and found none.

Places are in grains from the pumpkin's middle, with y downward. Cuts are made in "Carve your own", and
are unturned and of size 5 unless it says otherwise.

### Bugs, worst first

**1. A piece that's cut off can stay, and one that isn't can fall.**

- *Input:* smiles of size 3 at (0, 10), and at (0, -12) turned 180°. Their tips cross at both ends.
  - *Right:* the shell between them falls out. SPEC.md says that any piece which is cut off does, and
    README.md leaves a thread only where cuts meet exactly.
  - *Seen:* it stays, and the page counts 2 openings. So it does with moons of size 2 at (0, 10), and at
    (0, -4) turned 180°, whose tips pass each other by 1.4 grains.
- *Input:* slots at (0, 15), and at (-15, 0) and (15, 0) turned 90°. Then slots of size 1 at (-13, -15) and
  (14, -15), whose ends are 0.6 of a grain apart.
  - *Right:* the middle stays, since README.md says "Cuts must overlap to cut through."
  - *Seen:* it falls out. Yet it stays with README.md's own two slots, which have no gap at all.

These are the faces that are judged, so a fix could change the portraits of dares that have been sent.

**2. If the browser resets its graphics, the pumpkin and the portrait go blank.**

- *Input:* open `?round=blind-7` with canvases on the graphics card, and restart Chromium's GPU process, as
  a driver's reset would. I used the DevTools command `Browser.crashGpuProcess`.
- *Right:* both are drawn again once the browser has restored the canvases. No one can play without them.
- *Seen:* the browser restored both, but they stayed empty, with no message. Stamping a cut brought the
  pumpkin back. The portrait was still empty after that and a nudge, while the judge could be called.

**3. Shell that has already fallen out falls out again.**

- *Input:* slots of size 9 at (0, -28) and (0, 28), and at (-28, 0) and (28, 0) turned 90°, which leave
  one empty square. Then stamp another slot of size 9 at (0, 0), in the hole.
- *Right:* nothing falls, since the piece fell out when it was cut off, and there's no shell there.
- *Seen:* two large slabs of shell appear in the empty hole, and tumble out. The openings are right.
- Likewise, take back the fourth slot while its piece is tumbling. The piece is back in the pumpkin, and
  a copy of it goes on falling.

**4. A turn is lost if the touch on its slider is interrupted.**

- *Input:* in round 1 on a touch screen, tap "Make cut 3" and drag Turn to 65°. Have the system cancel the
  touch (`touchcancel`) before the finger lifts. Wait three seconds, and reload.
- *Right:* the turn is taken back at once, as an interrupted drag on the pumpkin is, or else it's saved.
  README.md says that your cuts stay in the browser.
- *Seen:* the page goes on showing 65° and "27% alike". After the reload it has 0° and "34% alike", with
  no warning. Going to another round and back loses the turn too.

### For the owner to decide

README.md names each of these gaps. I tried them, and each could hurt a player.

- **A killed browser loses a ribbon.** I won round 1's blue, and killed Chromium just after the verdict.
  When it started again, the ribbon and the smile were gone.
- **Two tabs can lose a cut, even in different rounds.** With stamps 20 ms apart, one was lost in 5 tries
  of 5. At 100 ms none was, so a person would seldom meet it.
- **A blind dare's answer is one edit away.** Take "blind-" out of its link, and Hint gives the cuts.
- **The same hole can cost two of the five pumpkins.** A face with its smile at 180°, and then at -180°,
  was entered twice, for 52% each time. Those are the two ends of the Turn slider.
- **A mistyped link opens another dare, with no warning,** as when the ticket's link ends in "392405" in
  place of "382405".
- **A shelf that can't be read shows five unused pumpkins, with no warning.** I only got one by editing
  the browser's storage.
