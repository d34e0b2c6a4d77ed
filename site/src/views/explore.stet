import ./inspector { Inspector }
import ./lesson_picker { LessonPicker }
import ./overhead { Overhead }
import ./steps { Steps }
import ./timeline { Timeline }
import ./touchline { Touchline }
import ../state/board { Slot }

pub view Explore() {
  <LessonPicker/>
  <Bench slot={:a}/>
}

// One setup, with its pictures, its controls and its working.
pub view Bench(slot: Slot) {
  <div class="bench single">
    <div class="stage">
      <Pictures slot={slot} height={480.0}/>
      <Timeline scenes={[board.scene_in(slot)]}/>
      <Inspector slot={slot}/>
    </div>
    <Steps slot={slot}/>
  </div>
}

pub view Pictures(slot: Slot, height: F64) {
  <div class="pictures">
    <Overhead key={board.loads_in(slot)} slot={slot} height={height}/>
    <Touchline scene={board.scene_in(slot)} height={height}/>
  </div>
}
