# Reviews

## 2027-01-08, of f8a310f

I read the code, and drove the built site in Chromium. Two bugs turned up, and neither is in the
figures.

### Bugs

**1. After the browser's Back button, the next change destroys newer calls and scores.** It takes
only one tab.

- *Input.* On a first visit, add *Miles off!* to the evening. Choose *A blink late*, press *Copy
  link*, and open that link in the same tab. Add *A blink late*, *Dead level* and *Two wrongs*, so
  that Evening lists four. Press the browser's Back. In Explore, add *Own half*, and reload.
- *Right answer.* Five calls. README.md says that this browser keeps the list, and nobody removed a
  call. Its one exception is for two tabs.
- *What it did.* Back showed the list as it was before the link, with only *Miles off!*. The add
  then saved *Miles off!* and *Own half* over the four, with no warning. Neither Undo nor a reload
  brings back the other three.
- The scores go the same way. Answer one question, open a link, answer three more, press Back and
  answer another. After a reload, they count 2 calls and not 5.

**2. A slider that's beyond its usual range only goes one way, and a short drag throws its piece
for metres.**

- *Input.* In *Miles off!*, focus the assistant and press Shift+Left 20 times, so that *Assistant
  is* reads "18.50 m upfield". On that slider, press Right and then Left. Or else, in a 1400 px
  window, drag its thumb 10 px to the right, a pixel at a time, and then back to where it started.
- *Right answer.* Both end at 18.50 m again, as on any slider. Ten pixels are about a tenth of the
  track, so they should move the assistant about 2.5 m.
- *What it did.* Right gave 18.40 m, and Left did nothing. The ten pixels moved the assistant
  10.8 m, to 7.70 m upfield, and dragging back stopped at 8.00 m. Undo does put it right.
- *No. 9 is* does the same beyond 4 m. From 10.40 m onside, ten pixels gave 4.40 m, and dragging
  back stopped at 4.00 m.

### For the owner to decide

I saw each of these. README.md allows them, but they could hurt a coach.

- **A second tab can wipe the evening.** Open two tabs, add three calls in one, and then one call
  in the other. Only that last call is kept, and neither tab says so. A link that's clicked in an
  e-mail usually opens a second tab.
- **An evening's link replaces the list without a word.** The old list is only in that visit's
  Undo, so a reload loses it for good.
- **One unreadable call loses the whole list.** The page warns, but deletes the kept text, with no
  copy. I had to damage it by hand.
- **If the browser won't copy a link, that tab then ignores it.** Copy *Own half* from the address
  bar, choose *Dead level*, and paste the link into the same tab. *Dead level* stays, with no
  message.
- **A double click on a run's *Skip* skips two calls,** and there's no way back to the second until
  the debrief.
- **With round figures, the delay can change *Out of line*.** In *The one that got away*, it reads
  −1.4, −1.3 and −1.4 m at 0.09, 0.10 and 0.11 s, though the page teaches that the two errors are
  separate.

### What held

- 260 generated scenes, opened as links, with ties, full teams, top speeds and pieces on the edges.
  The four figures matched a separate model, and were within a tenth of it when round. Both ways,
  the smaller sums, the labels from above and "Now looks" agreed with them. In six of the scenes,
  the touchline view had no label for one or two of the steps.
- Double clicks on the other buttons of a run, at six window sizes, and on *Remove*. Redo in the
  middle of moving a call. Ctrl+Z and R in the Rename dialog, and R from a slider or the switch.
- Names with markup, 40 joined emoji or half a surrogate pair, through a reload.
- Compare with figures over 30 m, Help in dark mode, and the pictures' captions from 320 px up.

I didn't try a real phone, a screen reader or another browser.
