# Offside From the Touchline

“But he looked miles off,” says the trainee. This page is for the referee coach who has to explain
why he wasn't. It shows, step by step, how an assistant referee's position and timing can make an
onside player look offside:

    true margin + out of line + late glance = apparent margin

In **Explore**, she starts from one of eight teaching scenes, drags the players, the ball and the
assistant, and watches the pass from above and from the touchline. **Compare** puts two setups, A
and B, side by side. **Quiz** hides the answer and asks the room. **Evening** lists the calls that
she has prepared.

## Run it

The page is written in Stet, whose pages are experimental. It has no server, and has only been tried
in Chromium. With Node 22.15 or later, run this and open the address that it prints:

    stet run --watch

Then work through a wrong call. A margin above zero is offside.

1. Press *Miles off!* The working says "Wrongly flagged. No. 9 is 0.40 m onside, but looks 2.90 m
   offside."
2. Press *Get in line*, under *Out of line*. The assistant moves level with the second-last
   defender, but still flags him.
3. Press *Late glance* in the working, and then *Look on time*. Now it says "Rightly played on."

| After | True margin | Out of line | Late glance | Apparent margin |
|-|-|-|-|-|
| *Miles off!* | −0.40 m | +1.50 m | +1.80 m | +2.90 m |
| *Get in line* | −0.40 m | 0.00 m | +1.80 m | +1.40 m |
| *Look on time* | −0.40 m | 0.00 m | 0.00 m | −0.40 m |

The true margin never changed, since both errors were the assistant's. *Help* explains the rest, and
lists the keys.

## What's proved

These hold for every scene. They're about the numbers that the page works out, and not about what it
draws or writes. The files that are named are under site/src, and most are in rules/.

- **The three steps sum exactly to the apparent margin.** A step's smaller sums add up to it, and so
  do the distances that are to be drawn for it (working.stet, explanation.stet, diagram.stet).
- **Level is onside, and the ball and the halfway line count.** The receiver is offside just when
  he's beyond both, and fewer than two defenders are level with him or beyond him. The true margin
  is the least that he'd have to step back to be onside (law.stet, scene.stet).
- **Moving the assistant never changes the true margin or verdict,** and nor does the delay or
  anyone's speed. A drag, an arrow key or a slider for the assistant leaves the players and the ball
  alone (working.stet, changes.stet, dragging.stet, dials.stet).
- **Each error goes when its cause does.** Standing in line, which is always possible, makes *Out of
  line* zero, and neither the delay nor a speed alters that step. *Late glance* is zero if there's
  no delay, or if nobody moves. *Make it level*, *Get in line* and *Look on time* each bring their
  step to zero (working.stet, dials.stet).
- **The apparent margin and everyone's runs follow [the model](#the-model),** to the nearest
  centimetre. The receiver is never flagged if he looks onside at the glance. Otherwise he is,
  unless he looks level to that centimetre. The call is classed as right or wrong by whether the
  true and apparent margins are above zero (sight.stet, stopping.stet, scene.stet, working.stet).
- **The good and the lucky places are just those in [Where to stand](#where-to-stand).** With no
  delay, standing in line is good. A lane has no good place just when the call from in line is wrong
  (safe_zone.stet).
- **[Round figures](#round-figures) still add up, keep the call, and stay within a tenth.** "Now
  looks" agrees with the working, whose four figures are the nearer tenths whenever those add up and
  keep the call at the kick and at the glance. The delay or a speed can alter the figure for *Out of
  line* only when the receiver looks offside by less than 0.1 m (rounding.stet).
- **Each call that a run has dealt with has exactly one row, and both scores agree with the rows.**
  An answer is marked right just when it's the true verdict. No reply changes an earlier one, and
  ending a run skips just the calls that remain. Just the wrong calls have a cure, and the one
  that's named gives the right call (run.stet, dials.stet).
- **A setup, the scores, a list and a run read back exactly from the text that they're kept as,**
  and so does a list from its link. Merging a tab's unsaved work with another's keeps every kept
  call, and each call that's unlike any that the tab had last saved. The count of answers is at
  least the kept one plus what the tab's own has grown by (sound_scene.stet, score.stet, calls.stet,
  run.stet).
- **A piece gets just the spot or the run that it's given,** if that's allowed. A slider's range
  includes its value, and is the scale that it's holding, or else the usual one, whenever the value
  is within that (changes.stet, dials.stet).

Only finding the working, a player's place and the perfect assistant are proved never to stop with
an error. The rest holds whenever the code gives an answer. The [limits](#limits) on lists, names
and setups are checked as the page runs.

## What's only tested

Everything else is only tested, mostly by working the page in a browser. That includes these:

- The words, the figures and both pictures agree with the working, on generated scenes that have
  plenty of close calls and ties. Each control acts on the right piece and setup, and each screen
  fits a phone and works by keyboard. Touch is emulated.
- The quiz hides its answer, after every shortcut and through a replay. A run asks its calls in
  order, and hides their names. Made-up calls have all four outcomes about equally.
- Work is saved and restored, links are copied and opened, and a merge counts the right answers. So
  it isn't proved that work is never lost. Random changes in two tabs, around Back, and as saving
  comes and goes are compared with one plain list.
- Undo and Redo keep every version, a drag is one step, a slider holds its scale, and a scroll from
  a slider changes nothing.
- Each printed sum comes to the figure beside it, or to within a tenth of a round one. When round
  figures wouldn't add up, the right one gives way.

As a check on the claims themselves, the margins are also compared with a separate model that uses
compass bearings.

## The rules

### The model

This is geometry, and not a measurement of real assistants, who learn to allow for both errors.

- **Players** are points, and run in straight lines. The page judges the position of one attacker,
  whom the pass is for, and not whether he interferes with play.
- **The pitch** is the defenders' half and 25 m of the other. Lengths are whole centimetres, and
  pieces are put down on a 10 cm grid.
- **A player stops altogether where his run would first leave that pitch,** at any of its four
  edges. A run exactly along an edge carries on. Before the kick he's on the same straight line,
  waiting at the edge if need be.
- **The assistant** stands 0.5 m to 3 m outside the touchline, in lanes 0.5 m apart, and stops at
  halfway and at the goal line. "In line" means level with the offside line, which is the
  second-last defender, unless the ball or the halfway line is nearer the goal.
- ***Out of line* is the whole error at the kick.** The assistant takes a line of sight for a line
  that's square to the touchline. Every defender, and the ball, seems to be where the line of sight
  through it passes the attacker, and the law is applied to that picture. So from a bad enough
  angle, the wrong defender looks second-last. The halfway line is painted, so it's never misplaced.
- ***Late glance* is all that changes after the kick.** During the delay everyone runs on, the
  assistant too. The ball still counts from where it was played.

### Explore and Compare

- Touching a step of the working lights up its geometry, and shows its sliders.
- A drag is one step for Undo, whatever keys or fingers come during it, unless one of them is Undo
  itself or loads another scene. Escape cancels a drag on the pitch, which is then no step at all.
- A slider stretches if its value is beyond its usual range. It keeps its scale all through a drag,
  or a series of key presses, which lasts until the focus leaves or a drag begins. After that it
  goes back to its usual scale if the value is within it, and is fitted afresh if anything else sets
  the value.
- A tap or a sideways drag sets a slider. A touch on one that turns into a scroll changes nothing.
- A label moves aside so as not to hide a player, if the picture has room. From the touchline, the
  receiver shows through anyone who's in front of him.
- B is made afresh as A with a perfect assistant whenever you open Compare, unless you've changed
  it, on this visit or an earlier one. *A, seen perfectly* makes it so again, as one step for Undo.
- *Undo*, *Redo* and *Copy link* act on the setup that you last touched, or on Evening, on the list.

### Where to stand

- A place is **good,** and dark green, if it's at most 2 m along the touchline from the offside line
  at the kick, and the call is right from every place in its lane from there to that line, both ends
  included.
- Every other place with a right call is **lucky,** and is pale and striped. The rest are **wrong,**
  and pink.
- The shading moves along with an assistant who's running. While it's on, a sentence gives the good
  stretch of the assistant's own lane, or says that there's none.

### Round figures

The *Round figures* switch changes only how lengths are written, which is to one decimal, on the
page and for a screen reader. The R key works it too, except in a field or a dialog. It's off on a
first visit, and is neither in a link nor a step for Undo.

A whole number of tenths is shown as just that, and zero has no sign. Any other length takes the
nearer tenth, with a half going away from zero, unless one of these needs the tenth on its other
side:

- **The figures add up.** The steps sum to the apparent margin, and a step's smaller sums, and its
  labels in the pictures, sum to that step. So +0.80, −1.36, +0.24 and −0.32 m read +0.8, −1.4, +0.2
  and −0.4 m. The apparent margin gives way before a step does, and a step's second part before its
  first.
- **An offside never reads 0.0 m.** One of 0.04 m reads 0.1 m, and a step gives way if it has to. An
  onside of 0.04 m can read "0.0 m onside", but is never called level.
- **A margin reads the same everywhere.** "Now looks" has the apparent margin's figure at the
  glance, and the sum of the first two steps at the kick.

Compare's "B − A" is the difference of the two figures beside it.

### Quiz

Quiz asks about your own setup or a made-up call. Until the room answers, it shows only the
assistant's view, with no lines, shading or margins, even for a screen reader, and the keys that
light a step do nothing. You can give a clue or replay the pass, but the picture only stands still
at the glance, since one at the kick could show the truth.

### An evening

**Plan it.** Evening lists the calls in order, each with its name and outcome.

- *Add to evening*, in Explore and on an answered question, appends a copy of the setup as it's
  showing. It's named as its teaching scene, or else "My setup".
- You can rename, move or remove a call, or replace its setup with A, which keeps its name. Each is
  one step for Undo. You can also open a copy of it as A, which Undo in Explore takes back.

**Run it.** *Run the evening*, in Quiz, asks each call once, in order, as the list stood when the
run began. A run has its own question and its own two scores, apart from the ordinary quiz's.

- A call's name is hidden too, until it's answered or the run ends.
- *Skip* moves on, and counts for nobody. *End the run* skips all that remain.
- Changing an answered scene alters neither the call nor its result.
- Returning to Quiz carries on, even if A has changed. After a reload, Quiz asks the first call
  that's neither answered nor skipped, or else shows the debrief.

**Go over it.** The debrief has both scores, and a row for each call, with its name, the room's
answer, the true margin and the assistant's outcome. It shows no setup, so *Copy link* is off, and
the keys that light a step do nothing.

- Where the assistant was wrong, the row names a cure. It's "Get in line" or "Look on time" if just
  that one of those two buttons would do alone, "Either would do" if each would, and "Needs both" if
  neither would.
- *Ask the missed ones* starts a new run of those that the room got wrong or skipped, in order.
- *Done* forgets the run, and returns to the ordinary quiz.

### Links

- A setup's link opens it as A, and one Undo brings back any different A that was kept.
- An evening's link opens on Evening, and replaces only the list, as one step. The list comes after
  the `#`, so none of it is sent to the host.
- A link leaves the address bar once what it holds is kept, so a reload keeps any later change.
  Until then, a reload opens it again.
- A link that's damaged or breaks a limit leaves A and the list as they were, and the page says so.
- If the browser won't copy a link, it's put in the address bar, and neither a reload nor Back opens
  it.

### What's kept

A reload or a later visit opens on Explore, with just these six things. A drag is kept once it's let
go.

| What | With other tabs, Back and Forward |
|-|-|
| Setup A, setup B if you've changed it, and the *Round figures* switch | The latest change in any tab is kept, and no tab alters what another is showing. |
| Any run | The same holds, but Back and Forward bring in the kept run, even with no reload. |
| The evening's list, and the ordinary quiz's pair of scores | Every page shows the kept ones, with no reload, and makes its changes to those. |

- An ordinary question's number follows the shared scores, but no tab alters another's question.
- When the list is changed elsewhere, this page's Undo and Redo for it are emptied. A rename or a
  move that's under way lands on its own call or on none. It's dropped if that call has been changed
  or removed, or if another call has the same name and setup.
- If one of the six can't be read as the page opens, it alone starts afresh, and the page says so on
  that visit only. If the list or the scores are spoiled under an open page, it goes on from its
  own.
- If the browser won't save, the page says so once a visit, and goes on working, with its own list
  and scores. When it can save again, its new calls and answers are added to any that another tab
  has kept meanwhile. If that would make too many calls, it goes on with its own list, unsaved,
  until there's room.

### Limits

- **Tabs don't share a run.** If one is answered in two tabs at once, a reload has only one tab's
  answers. So run an evening in one tab at a time.
- A browser has no lock on its storage, so of two saves within a few milliseconds, one can be lost.
- A list has up to 20 calls. A full one refuses another, and says so.
- A name has 1 to 40 characters after trimming, or is refused. They're counted as a reader would, so
  a flag or an accented letter is one. Names may repeat.
- A setup has 1 to 4 attackers besides the passer, and 2 to 6 defenders, with no shirt worn twice on
  a side. Its pieces are on the pitch and on the grid, and its speeds and delay are in their
  sliders' ranges. The delay is in whole hundredths of a second.
- Whatever is linked or kept is held to those limits. Nor can a kept score have more right calls
  than were asked, or a kept run be empty or have more replies than calls.

## The code

    stet prove          # proves the claims
    stet test           # needs Chromium
    stet test --scripts # also presses a real Back, in test/back.py, which needs Python 3
    stet release        # writes the site to site/dist

In site/src, rules/ has the football and drawing/ has the cameras and shapes, both as plain
functions. state/ has the vars, and state/keeping.stet lists what's kept. views/ has the markup,
with its styles and tests beside it, and helpers.tests has what the page tests share. At the top,
saved/ records the keys and types that are kept, and `stet check` compares any change with them.

The page uses Stet's look, icons, tabs, dialog, toasts, shortcuts, storage, extra/data_table,
extra/sortable and extra/undo. It leaves these:

- extra/zoomable, because a drag here moves a piece, and pieces and labels have to keep their size
  when the pitch is zoomed.
- extra/panes, because the two pictures are meant to be the same size, and are stacked on a phone.
- Tooltips and menus, because the buttons are few, and each is labelled in words.
