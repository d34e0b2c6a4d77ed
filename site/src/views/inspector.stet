// The controls for the piece that was last touched, and for the two teams.
import icons { Icon }
import ./slider { Slider }
import ../dials
import ../rules/squads { can_add, can_remove }
import ../state/board { Slot }
import ../words

pub view Inspector(slot: Slot) {
  scene = board.scene_in(slot)
  piece = board.selected_in(slot)

  <section class="panel inspector" aria-label="The selected piece">
    <header>
      <h2>{words.piece_name(scene, piece)}</h2>
      if piece is :attacker(index) {
        <button
          class="small"
          disabled={index == scene.play.receiver}
          on.click={board.add_to_step(slot, :pass_to(index))}
        >
          if index == scene.play.receiver { "The pass is for him" } else { "Pass to him" }
        </button>
      }
      if can_remove(scene.play, piece) {
        <button class="small" on.click={board.add_to_step(slot, :remove(piece))}>"Take off"</button>
      }
      <small>"Drag any piece, or the ring on its arrow."</small>
      <button
        class="small"
        disabled={not can_add(scene.play, :attack)}
        on.click={board.add_to_step(slot, :add(:attack))}
      >
        <Icon name={icons.plus}/>"Add attacker"
      </button>
      <button
        class="small"
        disabled={not can_add(scene.play, :defence)}
        on.click={board.add_to_step(slot, :add(:defence))}
      >
        <Icon name={icons.plus}/>"Add defender"
      </button>
    </header>
    <div class="speeds">
      for dial in dials.speeds_of(piece) key dial {
        <Slider slot={slot} dial={dial}/>
      }
    </div>
  </section>
}
