// The pitch from above, where the pieces are dragged.
import icons { Icon }
import vectors { vec2 }
import ./geometry { Lines, Measures }
import ./ground { Ground }
import ./movable { Movable, Passer, RunArrow, RunHandle, Trail }
import ./shading { Advice, Shading }
import ../drawing/dragging { Drag, Handle }
import ../drawing/plan { Plan }
import ../drawing/points { Point, picture_width, spot_point }
import ../rules/scene { Piece }
import ../state/board { Slot }
import ../state/figures
import ../state/keys
import ../state/playback
import ../state/spotlight
import ../words

pub view Overhead(slot: Slot, height: F64) {
  live scene = board.scene_in(slot)
  live pieces = @scene.pieces()
  live selected = board.selected_in(slot)
  live time = playback.playhead.time(@scene)
  var close_up = Plan.close_up(board.scene_in(slot), height)
  var is_wide = false
  var drag: Drag? = none
  live gesture = board.one_gesture(slot, @drag is not none)
  live plan = if @is_wide { Plan.wide(height) } else { @close_up }

  // The camera holds still under a drag, and afterwards moves only if it has lost a piece.
  task keep_pieces_in_view {
    run while @drag is none
    restart on @scene

    if not @close_up.shows_all(@scene) { @close_up = Plan.close_up(@scene, height) }
  }

  // Pieces are known by their places in the teams, so a change of teams ends a drag.
  task let_go {
    restart on @pieces

    @drag = none
  }

  task cancel_on_escape {
    restart on keys.escapes

    put_back()
  }

  fn toggle_zoom() {
    @is_wide = not @is_wide
    @close_up = Plan.close_up(@scene, height)
  }

  fn choose(piece: Piece) {
    board.begin_gesture()
    board.select(slot, piece)
  }

  fn pick_up(piece: Piece, handle: Handle, press: PointerEvent) {
    if press.button != 0 or @drag is not none { return }
    board.select(slot, piece)

    // What's dragged is the spot that the ball is played from, so it has to be shown there.
    if piece == :ball { playback.go_to(:at(0)) } else { playback.pause() }
    pressed_at = vec2(press.client_x, press.client_y)
    @drag = Drag { pointer: press.id, pressed_at, piece, handle, scene: @scene }
  }

  fn follow(move: PointerEvent) {
    held = @drag else return
    if move.id != held.pointer { return }
    pixels = vec2(move.client_x, move.client_y) - held.pressed_at
    board.add_to_step(slot, held.change(pixels * (picture_width / move.width), @plan))
  }

  fn put_back() {
    if @drag.take() is not none { @gesture.cancel() }
  }

  <figure class="picture overhead">
    <figcaption>
      <h2>"From above"</h2>
      <button
        class="small"
        aria-pressed={spotlight.shows_safe_zone}
        on.click={spotlight.toggle_safe_zone()}
      >
        <Icon name={icons.footprints}/>"Where to stand"
      </button>
      <button class="small" aria-pressed={@is_wide} on.click={toggle_zoom()}>
        <Icon name={icons.zoom_out}/>"Wide"
      </button>
    </figcaption>
    <svg
      viewBox="0 0 {picture_width} {height}"
      role="group"
      aria-label="The pitch from above"
      style.touch-action="none"
      on.pointermove={follow(event)}
      on.pointerup={if @drag?.pointer == event.id { @drag = none }}
      on.pointercancel={if @drag?.pointer == event.id { put_back() }}
    >
      <Ground camera={:overhead(@plan)}/>
      if spotlight.shows_safe_zone {
        <Shading slot={slot} scene={@scene} time={@time} plan={@plan}/>
      }
      <Lines scene={@scene} step={spotlight.step} time={@time} camera={:overhead(@plan)}/>
      for piece in @pieces key piece {
        <Trail from={@plan.locate(@scene, piece, 0)} to={@plan.locate(@scene, piece, @time)}/>
        <RunArrow scene={@scene} piece={piece} at={@plan.locate(@scene, piece, @time)}/>
      }
      // They go under the counters, so that an arrow hides nobody either.
      <Measures
        scene={@scene}
        step={spotlight.step}
        camera={:overhead(@plan)}
        lift={26.0}
        players={@plan.counters(@scene, @time)}
        height={height}
      />
      <Passer
        ball={@plan.to_screen(spot_point(@scene.play.ball))}
        on.press={pick_up(:ball, :body, value)}
      />
      <RunHandle
        scene={@scene}
        piece={@selected}
        at={@plan.locate(@scene, @selected, @time)}
        on.press={pick_up(@selected, :arrow, value)}
      />
      for piece in @pieces key piece {
        <Movable
          scene={@scene}
          piece={piece}
          at={@plan.locate(@scene, piece, @time)}
          is_selected={piece == @selected}
          on.press={pick_up(piece, :body, value)}
          on.select={choose(piece)}
          on.change={board.add_to_step(slot, value)}
        />
      }
    </svg>
    if spotlight.shows_safe_zone { <Advice scene={@scene}/> }
    <p class="key step-truth">
      <span>"Offside line"</span>
      <b>"At the kick: {words.true_margin(@scene.play.margin(), figures.precision)}"</b>
    </p>
  </figure>
}
