# Offside From the Touchline

“But he looked miles off.” This page shows, step by step, how an assistant referee's position and
timing can make an onside player look offside:

    true margin + out of line + late glance = apparent margin

- **Explore.** Start from one of eight teaching scenes. Drag the players, the ball and the
  assistant, set their runs, and scrub through the pass, from above and from the touchline. Touch a
  step of the working to light up its geometry and vary it. *Where to stand* shades each place
  as good, right by luck or wrong.
- **Compare** two setups, with their workings side by side. The second starts as the first with a
  perfect assistant, and is made afresh whenever you open Compare, until you change it. *Undo* and
  *Copy link* act on the setup that you last touched.
- **Quiz** the room, on your own setup or on made-up calls, with only the assistant's view showing.
  Until the room answers, there are no lines, shading or margins, even for a screen reader, and the
  keys that light a step do nothing. You can give a clue or replay the pass, but a replay can't be
  paused. The picture only stands still at the glance, since one at the kick could show the truth.
- **Evening** lists the calls that you've prepared, to run in Quiz and then go over.

A drag is one step for Undo, whatever keys or fingers come during it, unless one of them is Undo
itself or loads another scene. Escape cancels a drag on the pitch, which is then no step at all.

A slider stretches if its value is beyond its usual range. It keeps its scale all through a drag, or
a series of key presses, which lasts until the focus leaves or a drag begins. After that it goes back
to its usual scale if the value is within it, and it's fitted afresh if anything else sets the value.
A touch on any slider that turns into a scroll leaves the setup, what's kept, Undo and Redo as they
were, and the pictures at the same moment. A tap or a sideways drag sets it.

A figure's label moves aside so as not to hide a player, and from the touchline the receiver shows
through anyone who's in front of him.

*Copy link* shares a setup, or puts one by for later. *Help* lists the keys.

It's written in Stet, whose pages are experimental. It has no server, and has only been tried in
Chromium.

    stet run --watch    # serves the page, and prints its address
    stet prove          # proves the claims
    stet test           # needs Node 22.15 or later, and Chromium
    stet test --scripts # also runs test/back.py, which needs Python 3
    stet release        # writes the site to site/dist

## An evening

**Plan it.** Evening lists up to 20 calls in order, each with its name and outcome.

- *Add to evening*, in Explore and on an answered question, appends a copy of the setup as it's
  showing. It's named as its teaching scene, or else "My setup". A full list refuses, and says so.
- You can rename, move or remove a call, replace its setup with A, which keeps its name, or open it
  in Explore as A, which Undo there takes back. Changing A never changes a call.
- A name has 1 to 40 characters after trimming, or is refused. They're counted as a reader would, so
  a flag or an accented letter is one. Names may repeat.
- On Evening, *Undo* and *Redo* act on the list alone, with one step for each change.
- There, *Copy link* gives one link to the whole list. The list comes after the `#`, so none of it is
  sent to the host. The link opens on Evening, and replaces only the list, as one step. One that's
  damaged or breaks a limit leaves the list as it is, and says so.

**Run it.** *Run the evening*, in Quiz, asks each call once, in order, as the list stood when the
run began.

- Until a call is answered or the run ends, Quiz gives away neither its name nor its answer.
- *Skip* moves on, and counts for nobody. *End the run* skips all that remain. So each call counts
  exactly once, as right, wrong or skipped.
- A run has its own two scores, which always agree with its rows. It leaves the ordinary scores and
  the ordinary question alone.
- Changing an answered scene alters neither the call nor its result.
- Returning to Quiz carries on, even if A has changed. After a reload, Quiz asks the first call
  that's neither answered nor skipped, or else shows the debrief.

**Go over it.** The debrief has both scores, and a row for each call: its name, the room's answer,
the true margin and the assistant's outcome.

- Where the assistant was wrong, the row names a cure, which always gives the right call. It's "Get
  in line" or "Look on time" if just that one of those two buttons would do alone, "Either would do"
  if each would, and "Needs both" if neither would.
- *Ask the missed ones* starts a new run of those that the room got wrong or skipped, in order.
- *Done* forgets the run, and returns to the ordinary quiz.
- The debrief shows no setup, so *Copy link* is off there.

## Round figures

*Round figures*, beside Help, writes every length to one decimal, on the page and for a screen
reader. The R key works it too, except in a field or a dialog. It's off on a first visit, isn't in
any link, and isn't a step for Undo. It never changes a setup, a call, a score, a cure or the
shading.

A whole number of tenths is shown as just that. Any other length is shown as one of the two tenths
on either side of it, and zero has no sign. That's the nearer tenth, with a half going away from
zero, unless one of these needs the other:

- **The figures still add up.** The steps sum to the apparent margin, and a step's smaller sums, and
  its labels in the pictures, sum to that step. So +0.80, −1.36, +0.24 and −0.32 m read +0.8, −1.4,
  +0.2 and −0.4 m. The apparent margin gives way before a step does, and a step's second part before
  its first. That way a printed sum, such as 6.0 m/s × 0.04 s, usually keeps its nearer tenth.
- **Level is onside, so an offside never reads 0.0 m.** One of 0.04 m reads 0.1 m, and a step gives
  way if it has to. An onside of 0.04 m can read "0.0 m onside", but is never called level.
- **A margin reads the same everywhere.** "Now looks" has the apparent margin's figure at the glance,
  and the sum of the first two steps at the kick.

Compare's "B − A" is simply the difference of the two figures beside it. Speeds, times and the names
of calls aren't rounded.

## What's kept

This browser keeps setup A, setup B if you've changed it, both quiz scores, the evening's list, any
run and the *Round figures* switch. A reload or a later visit opens on Explore with exactly those.
Undo's history, the ordinary quiz's question and changes to an answered quiz scene aren't kept. A
drag is kept once it's let go, so a cancelled one never is.

- **A kept B still counts as changed,** so Compare doesn't replace it. *A, seen perfectly* makes it
  A with a perfect assistant, as one step for Undo.
- **A link opens its setup as A,** and one Undo brings back any different A that was kept. The
  link's setup is then the kept A, and the link leaves the address bar, so a reload keeps any later
  change. A damaged link leaves the kept A showing, and says so. If the browser won't copy a link,
  it's put in the address bar, and neither a reload nor Back opens it. An evening's link comes and
  goes from the address bar by the same rules.
- **After Back or Forward,** the list, the scores and any run are the kept ones, even if the browser
  wakes the page without a reload.
- **Every open tab shows the kept list and the kept ordinary scores,** with no reload, and makes its
  changes to those. The two scores are kept together, since they count the same calls. An ordinary
  question's number follows them, but no tab alters another's question.
- **When the list is changed elsewhere,** this page's Undo and Redo for it are emptied. A rename or a
  move that's under way lands on its own call or on none. It's dropped if that call has been changed
  or removed, or if another call has the same name and setup.
- **For A, B, the run and the switch,** the latest change in any tab wins, and no tab alters what
  another is showing.
- **Tabs don't share a run.** If one is answered in two tabs at once, a reload has only one tab's
  answers. So run an evening in one tab at a time.
- **If one of those six can't be read,** it starts as on a first visit, and the page says so, on
  that visit only. Any that can be read still comes back.
- **If the browser won't save,** the page says so once a visit, and goes on working, with its own
  list and scores. A link then stays in the address bar, so a reload opens it again. When it can
  save again, its new calls and answers are added to any that another tab has kept meanwhile. If
  that would make more than 20 calls, it goes on with its own list, unsaved, until there's room.

## Where to stand

- A place is **good** if it's at most 2 m along the touchline from the offside line at the kick, and
  the call is right from every place in its lane from there to that line, both ends included. With
  no delay, standing in line is always good.
- Every other place with a right call is **lucky,** and the rest are **wrong.** Good places are dark
  green, lucky ones are pale and striped, and wrong ones are pink.
- While the shading is on, a sentence gives the good stretch of the assistant's own lane, or says
  that there's none.
- The shading moves along with an assistant who's running, and a hidden question shows none of it.

## The model

Players are points, and run in straight lines. Lengths are whole centimetres, and pieces are put
down on a 10 cm grid. The page covers the defenders' half and 25 m of the other. It judges the
position of one attacker, whom the pass is for, and not whether he interferes with play.

A player stops altogether where his run would first leave that pitch, at any of its four edges, to
the nearest centimetre. A run exactly along an edge carries on. Before the kick he's on the same
straight line, waiting at the edge if need be.

The brief left these things open:

- **The angle.** The assistant takes a line of sight for a line that's square to the touchline.
  Every defender, and the ball, seems to be where the line of sight through it passes the attacker,
  and the law is applied to that picture. So from a bad enough angle, the wrong defender looks
  second-last, and the shading can include places that are right only by luck. The halfway line is
  painted, so it's never misplaced.
- **"In line"** means level with the offside line. That's the second-last defender, unless the
  ball or the halfway line is nearer the goal.
- **The glance.** During the delay everyone runs on, the assistant too, so any further drift out of
  line belongs to this step. The ball still counts from where it was played.
- **The assistant** stands between halfway and the goal line, 0.5 m to 3 m outside the touchline, in
  steps of 0.5 m.

This is geometry, and not a measurement of real assistants, who learn to allow for both errors.

## What's proved

These hold for every scene. They're about the numbers that the page works out. What it draws and
writes, and that each control acts on the right piece and setup, are only tested. Each file that's
named is under site/src, and most are in rules/.

**The working,** before any round figures:

- **The steps sum exactly to the apparent margin,** and every scene has a working (working.stet).
  A step's smaller sums add up to it, and so do the distances that are to be drawn for it
  (explanation.stet, diagram.stet).
- **Level is onside, and the ball and the halfway line count.** The true verdict is offside just
  when the receiver is beyond both, and fewer than two defenders are level with him or beyond him.
  The true margin is the least that he'd have to step back to be onside (law.stet, scene.stet).
- **Moving the assistant never changes the true margin or verdict,** and nor does the delay or
  anyone's speed (working.stet, changes.stet). A drag, an arrow key or a slider for the assistant
  leaves the players and the ball alone (dragging.stet, dials.stet).
- **Perfect alignment with no delay gives no error.** Standing in line makes *Out of line* zero, and
  having no delay makes *Late glance* zero, each by itself. The assistant can always get in line
  (working.stet). *Make it level*, *Get in line* and *Look on time* each bring their step to zero
  (dials.stet).
- **The apparent margin is the law applied to the assistant's lines of sight at the glance.** The
  assistant and the players are where they've run to by then, and the ball is where it was played
  from (sight.stet). Runs and lines of sight are followed to within half a centimetre, and the
  assistant stops at halfway and at the goal line (pitch.stet, scene.stet).
- **A player never leaves the straight line of his run, nor the pitch,** before the kick or after
  it. If he'd pass no edge, he goes his speed times the time. Otherwise he's where his line meets an
  edge that he'd pass. Each is to the nearest centimetre (stopping.stet, scene.stet).
- **The call agrees with how things look at the glance.** The receiver is never flagged if he's then
  in his own half, or doesn't look goal-side of the ball and of all but one defender. Otherwise he's
  flagged, unless he looks level to the nearest centimetre (sight.stet).
- ***Out of line* is the whole error at the kick, and *Late glance* is all that changes after it.**
  So the delay and the speeds never alter *Out of line*, and a late glance adds nothing if nobody
  moves (working.stet).
- A call is classed as a right or wrong flag, or a right or wrong play-on, by whether the true and
  apparent margins are above zero (working.stet).

**Round figures** (rounding.stet, explanation.stet, diagram.stet):

- **They still add up.** The steps sum to the apparent margin. A step's smaller sums add up to that
  step, and so do the figures for its labels.
- **They keep the call.** A margin's figure is above zero just when it's offside. The figure for
  "Now looks" agrees with the working at the kick and at the glance.
- Each is one of the two tenths on either side of its length. A whole number of tenths is left
  alone, and so is every length when the switch is off.
- The working's four figures are the nearer tenths whenever those add up and give the same call, both
  at the kick and at the glance. Which figure gives way otherwise is only tested, and so is which
  tenth a smaller sum or a label takes.
- The delay and the speeds can alter the figure for *Out of line*, but only when the receiver looks
  offside by less than 0.1 m.

**The rest of the page:**

- **Good and lucky places together are just those from which the working gives the right call,** and
  no place is both. The good ones are as defined above. With no delay, standing in line is good. A
  lane has no good place just when the call from in line is wrong (safe_zone.stet).
- **Each call of a run that's been answered or skipped has exactly one row, and both scores agree
  with the rows.** An answer is marked right just when it's the true verdict. A reply goes to the
  next call and changes no earlier one, and ending a run skips just those that remain (run.stet).
- **The cure that's named always gives the right call.** Every wrong call has one, and no right call
  does. It says exactly which of *Get in line* and *Look on time* would do alone, and the two
  together always do (dials.stet).
- A setup, the scores, a list and a run each read back exactly from the text that they're kept as,
  and so does a list from the text of its link (sound_scene.stet, score.stet, calls.stet, run.stet). That
  doesn't prove that work is never lost. When it's saved and restored, and copying and opening a
  link, are only tested.
- When a tab's unsaved work is merged with another's, every kept call stays, and so does each call
  that's unlike any that the tab had last saved. The count of answers is at least the kept one plus
  what the tab's own has grown by (calls.stet, score.stet). The counts of right answers are only
  tested.
- A piece that's put on an allowed spot, or given an allowed run, gets just that spot or run
  (changes.stet). A slider's range always includes its present value, and is just the scale that
  it's holding, or else the usual one, whenever the value is within that (dials.stet). When it holds
  a scale is only tested.

The proofs show that the code follows the model above, and not that real assistants do. Only finding
the working, a player's place and the perfect assistant are proved never to stop with an error. The
other rules hold whenever the code gives an answer.

## What's checked as it runs

The limits on a scene: the sizes of the teams, and that pieces are on the pitch and on the grid,
with speeds and a delay that are in range. A link that breaks one is refused, and so is one with a
shirt that's worn twice on a side, or a delay that's finer than 0.01 s. A kept setup is held to the
same limits, and a kept score can't have more right calls than were asked.

A list that's linked or kept is held to 20 calls, each with a name that's allowed and a setup within
those limits. So is a kept run, which also can't be empty, or have more replies than calls.

## What's only tested

- **That the quiz hides its answer.** It's tried on every teaching scene, on made-up calls, by each
  way to a new call, with the shading on, after every shortcut and through a replay. An onside and
  an offside that look the same also have to be asked in the same words, from the same camera.
  Whatever is pressed beside the picture, it only stands still at the glance.
- **That a run hides each call's name and answer,** on five teaching scenes, after every shortcut.
- That a run asks its calls in order, whatever happens to A, the list or an answered scene, and that
  the missed ones are just those that were wrong or skipped.
- The changes to the list and their Undo, what the debrief shows, and that both fit a phone and work
  by keyboard.
- That labels keep off the players, and that the receiver is drawn over anyone in front of him. If a
  picture has no room anywhere, as when one player fills the view, a label stays in its usual place.
- That the figures and the verdict on the page are the working's, and that the camera, the players
  and the line of sight agree with it. These use generated scenes, with teams of every size, any
  receiver, close calls and ties. A test counts that there are plenty of the awkward cases.
- That moving a piece or setting its run changes nothing else.
- That each printed sum comes to the figure beside it, or to within a tenth of a round one.
- That *Round figures* reaches each length on the page, that it leaves setups, scores, cures, shading,
  links and Undo alone, and that it fits a phone.
- That the assistant is drawn on the colour of the call throughout the pass, and that every piece is
  in the overhead picture at the kick and at the glance.
- That any piece's controls can be reached by the keyboard, and that Tab alone changes nothing.
- That Undo and Redo keep every version of both setups, against a plain list of them.
- That a drag of a piece, an arrow or a slider is one step, through other keys and a second finger.
- That a reload gives back the setups and scores, and the other rules under *What's kept*.
- **That a page that's out of date costs no call and no ordinary answer.** Drawn changes in two tabs,
  and before and after Back, are compared with one plain list. So are changes in a tab that has
  missed the news, and as saving comes and goes. test/back.py presses Back in a real Chromium. A
  browser has no lock on its storage, so of two saves within a few milliseconds, one can be lost.
- That a rename or a move never lands on a different call, and that Back brings in the kept run.
- That a slider keeps its scale through drawn keys and drags, and that a scroll from any slider on
  any screen changes nothing. Touch is emulated.
- That each place is drawn in its own shade, that the sentence gives the good stretch, and that the
  key fits a phone and covers no shading.
- That made-up calls have all four outcomes about equally.
- The rest of the page: its words, both pictures, dragging, playback, bringing players on and off,
  comparing, the quiz's score and links.

As a check on the claims themselves, the true margin and the margins that are seen at the kick and
at the glance are compared, to the centimetre, with a separate model that uses compass bearings.

## The code

In site/src, rules/ has the football and drawing/ has the cameras and shapes, both as plain
functions. state/ has the vars, and views/ has the markup, with its styles and tests beside it. At the
top, saved/ records the types that are kept, and `stet check` compares any change with them.

The page uses Stet's look, icons, tabs, dialog, toasts, shortcuts, storage, extra/data_table,
extra/sortable and extra/undo. It leaves these:

- extra/zoomable, because a drag here moves a piece, and pieces and labels have to keep their size
  when the pitch is zoomed.
- extra/panes, because the two pictures are meant to be the same size, and are stacked on a phone.
- Tooltips and menus, because the buttons are few, and each is labelled in words.
