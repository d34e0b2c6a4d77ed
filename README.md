# Offside From the Touchline

“But he looked miles off.” This page shows, step by step, how an assistant referee's position and
timing can make an onside player look offside:

    true margin + out of line + late glance = apparent margin

- **Explore.** Start from one of eight teaching scenes. Drag the players, the ball and the
  assistant, set their runs, and scrub through the pass, from above and from the touchline. Touch a
  step of the working to light up its geometry and vary it. *Where to stand* shades every place
  from which the call would be right.
- **Compare** two setups, with their workings side by side. The second starts as the first with a
  perfect assistant.
- **Quiz** the room, on your own setup or on made-up calls, with only the assistant's view showing.

Nothing is saved between visits, so use *Copy link* to keep a setup. *Help* lists the keys.

It's written in Stet, whose pages are experimental. It has no server, and has only been tried in
Chromium.

    stet run --watch    # serves the page, and prints its address
    stet prove          # proves the claims
    stet test           # needs Node 22.15 or later, and Chromium
    stet release        # writes the site to site/dist

## The model

Players are points, and run in straight lines until the pitch runs out. Lengths are whole
centimetres, and pieces are put down on a 10 cm grid. The page covers the defenders' half and 25 m
of the other. It judges the position of one attacker, whom the pass is for, and not whether he
interferes with play.

The brief left these things open:

- **The angle.** The assistant takes a line of sight for a line that's square to the touchline.
  Every defender, and the ball, seems to be where the line of sight through it passes the attacker,
  and the law is applied to that picture. So from a bad enough angle, the wrong defender looks
  second-last, and the shading can include places that are right only by luck. The halfway line is
  painted, so it's never misplaced.
- **Perfect alignment** means level with the offside line. That's the second-last defender, unless
  the ball or the halfway line is nearer the goal.
- **The glance.** During the delay everyone runs on, the assistant too, so any further drift out of
  line belongs to this step. The ball still counts from where it was played.
- **The assistant** stands between halfway and the goal line, 0.5 m to 3 m outside the touchline, in
  steps of 0.5 m.

This is geometry, and not a measurement of real assistants, who learn to allow for both errors.

## What's proved

For every scene, by the claims in site/src/rules:

- **The steps sum exactly to the apparent margin** (working.stet).
- **Moving the assistant never changes the true margin or verdict,** and nor does the assistant's
  speed or delay (working.stet, changes.stet).
- **Perfect alignment with no delay gives no error.** Each also removes its own step, whatever the
  other is (working.stet).
- **Level is onside, and the ball and the halfway line count.** The true verdict is offside just
  when the attacker is beyond both, and fewer than two defenders are level with him or beyond him
  (law.stet, scene.stet).
- The safe stretches of a lane hold just those places from which the working gives the right call
  (safe_zone.stet).
- A line of sight is followed to within half a centimetre (sight.stet).

## What's only tested

- That the apparent margin comes from the right players at the right moment. Its verdict is
  compared with a separate model, which uses compass bearings, on generated scenes. The size of
  each step is compared with sums done by hand.
- That the smaller sums inside a step, and the distances that are drawn for it, add up to it.
- The page itself: its figures, both pictures, the shading as it's drawn, dragging, playback,
  comparing, the quiz, Undo and links.

## The code

In site/src, rules/ has the football and drawing/ has the cameras and shapes, both as plain
functions. state/ has the vars, and views/ has the markup, with its styles and tests beside it.

The page uses Stet's look, icons, tabs, dialog, toasts, shortcuts, extra/data_table and extra/undo.
It leaves these:

- extra/zoomable, because a drag here moves a piece, and pieces and labels have to keep their size
  when the pitch is zoomed.
- extra/panes, because the two pictures are meant to be the same size, and are stacked on a phone.
- Tooltips and menus, because the buttons are few, and each is labelled in words.
