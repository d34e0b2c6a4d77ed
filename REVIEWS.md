# Reviews

## 2027-01-08, of f8a310f

I read the code, and drove the built site in Chromium. Two bugs turned up, and neither is in the
figures.

### Bugs

**1. After the browser's Back button, the next change destroys newer calls and scores.** It takes
only one tab.

- *Input.* On a first visit, add *Miles off!* to the evening. Choose *A blink late*, press *Copy
  link*, and open that link in the same tab. Add *A blink late*, *Dead level* and *Two wrongs*, so
  that Evening lists four. Press the browser's Back. In Explore, add *Own half*, and reload.
- *Right answer.* Five calls. README.md says that this browser keeps the list, and nobody removed a
  call. Its one exception is for two tabs.
- *What it did.* Back showed the list as it was before the link, with only *Miles off!*. The add
  then saved *Miles off!* and *Own half* over the four, with no warning. Neither Undo nor a reload
  brings back the other three.
- The scores go the same way. Answer one question, open a link, answer three more, press Back and
  answer another. After a reload, they count 2 calls and not 5.

**2. A slider that's beyond its usual range only goes one way, and a short drag throws its piece
for metres.**

- *Input.* In *Miles off!*, focus the assistant and press Shift+Left 20 times, so that *Assistant
  is* reads "18.50 m upfield". On that slider, press Right and then Left. Or else, in a 1400 px
  window, drag its thumb 10 px to the right, a pixel at a time, and then back to where it started.
- *Right answer.* Both end at 18.50 m again, as on any slider. Ten pixels are about a tenth of the
  track, so they should move the assistant about 2.5 m.
- *What it did.* Right gave 18.40 m, and Left did nothing. The ten pixels moved the assistant
  10.8 m, to 7.70 m upfield, and dragging back stopped at 8.00 m. Undo does put it right.
- *No. 9 is* does the same beyond 4 m. From 10.40 m onside, ten pixels gave 4.40 m, and dragging
  back stopped at 4.00 m.

### For the owner to decide

I saw each of these. README.md allows them, but they could hurt a coach.

- **A second tab can wipe the evening.** Open two tabs, add three calls in one, and then one call
  in the other. Only that last call is kept, and neither tab says so. A link that's clicked in an
  e-mail usually opens a second tab.
- **An evening's link replaces the list without a word.** The old list is only in that visit's
  Undo, so a reload loses it for good.
- **One unreadable call loses the whole list.** The page warns, but deletes the kept text, with no
  copy. I had to damage it by hand.
- **If the browser won't copy a link, that tab then ignores it.** Copy *Own half* from the address
  bar, choose *Dead level*, and paste the link into the same tab. *Dead level* stays, with no
  message.
- **A double click on a run's *Skip* skips two calls,** and there's no way back to the second until
  the debrief.
- **With round figures, the delay can change *Out of line*.** In *The one that got away*, it reads
  −1.4, −1.3 and −1.4 m at 0.09, 0.10 and 0.11 s, though the page teaches that the two errors are
  separate.

### What held

- 260 generated scenes, opened as links, with ties, full teams, top speeds and pieces on the edges.
  The four figures matched a separate model, and were within a tenth of it when round. Both ways,
  the smaller sums, the labels from above and "Now looks" agreed with them. In six of the scenes,
  the touchline view had no label for one or two of the steps.
- Double clicks on the other buttons of a run, at six window sizes, and on *Remove*. Redo in the
  middle of moving a call. Ctrl+Z and R in the Rename dialog, and R from a slider or the switch.
- Names with markup, 40 joined emoji or half a surrogate pair, through a reload.
- Compare with figures over 30 m, Help in dark mode, and the pictures' captions from 320 px up.

I didn't try a real phone, a screen reader or another browser.

## 2027-01-08, of 833f2b1

This second review looked where the first didn't, again in Chromium. It found two more bugs. The
code hasn't changed since the first, so that review's two are still there.

### Bugs

**1. A player who runs into the edge of the pitch at an angle slides on along it, which can change
the call.**

- *Input.* Choose *The wrong angle*, and press *Get in line*. Set *No. 9 infield* to 0.30 m and
  *Run across* to −3.0 m/s. Touch *Late glance*, and set *Delay* to 0.30 s.
- *Right answer.* −1.00, 0.00, +0.70 and −0.30 m, and "Rightly played on". README.md says that
  players "run in straight lines until the pitch runs out", and lists "a run stops at the edge of
  the pitch" as proved. No. 9 reaches the touchline after 0.10 s, having gone 0.70 m towards goal.
- *What it did.* −1.00, 0.00, +2.10 and +1.10 m, and "Wrongly flagged". In a run, the debrief
  marks the assistant wrong too. Scrubbing shows No. 9 turn at the touchline, and run 9.8 m more
  along it.
- If the owner would rather have the slide, then it's those two sentences of README.md that are
  wrong. As they stand, they call something proved that the page doesn't do.

**2. An evening's link isn't kept when it's opened in a tab that already shows that list.** So a
coach who uses her link to get back an evening that another tab wiped loses it again.

- *Input.* Open two tabs on a first visit. In the first, add *Miles off!*, *The wrong angle* and
  *A blink late*, and press *Copy link* on Evening. In the second, add *Own half*, and close that
  tab. Paste the link into the first tab's address bar, and then reload.
- *Right answer.* The link's three calls. Opening it was the last thing done to the list, and by
  README.md a link leaves the address bar once what it holds is kept. The same link does give the
  three if it's opened in a new tab and reloaded there.
- *What it did.* It showed the three calls, and took the link out of the address bar. After the
  reload, Evening had only *Own half*, with no warning and no Undo.

### For the owner to decide

I saw each of these, and README.md doesn't rule them out.

- **Opening two setup links in a row loses the coach's own setup for good.** After the second, Undo
  goes back only to the first link's setup.
- ***Start again* wipes both quiz scores at one press,** with no question and no Undo. It's next to
  *Ask my setup*.
- **On a phone, a scroll that begins on a slider changes the setup.** At 390 px, one that began near
  the left end of *Assistant is* turned *Miles off!* from +2.90 m to −5.53 m, and that was kept.
  Undo puts it right, but is off the screen by then.
- **Once the pass has arrived, dragging the receiver moves the ball instead.** In *Behind the ball*,
  scrub to the end and drag No. 9 by 30 px to the left. The ball's starting spot moves, and the
  true margin goes from −0.90 m to +1.80 m.
- **A hidden question shows half of its clue.** Before *Give the room a clue* is opened, the line
  under the picture already reads "0.20 s after the kick".

### What held

The separate model here slides along an edge as the page does, so that it tests everything else.

- The shading and its sentence matched that model in 120 generated scenes, at about 40,000 places
  in all six lanes.
- So did every row, cure and score in the debriefs of five full evenings, with skips, reloads in
  mid-run, and *Ask the missed ones* until none was left.
- 9,600 random clicks, drags, keys and reloads, with keys in mid-drag. Nothing panicked, the steps
  always summed, a hidden question only stood still at the glance, and each reload gave back the
  same figures, list and scores.
- Storage that's blocked or full, a restart of the browser in mid-run, and Back to a page that has
  to load afresh. An evening's link that's cut short, or opened during a run.
- Dragging a piece, a slider and a call by touch, and undoing each. A double click on a vote, Enter
  held on a vote or on *Remove*, and shortcuts behind Help or after a button has disabled itself.

Touch was emulated. I didn't try a real phone, a screen reader or another browser.
