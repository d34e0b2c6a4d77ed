// What would have put an assistant's wrong call right.
import ./scene { Assistant, Scene }
import ./working { perfectly_watched, work_out }

pub table Cure | title: Str {
  get_in_line  | "Get in line"
  look_on_time | "Look on time"
  either       | "Either would do"
  both         | "Needs both"
}

// Each column is whether the call would be right with that one fault mended.
table cure(in_line: Bool, on_time: Bool) -> Cure {
  true  | false => :get_in_line
  false | true  => :look_on_time
  true  | true  => :either
  false | false => :both
}

// dials.stet proves this against what the two buttons do.
pub fn cure_for(scene: Scene) -> Cure? {
  if work_out(scene).is_right() { return none }
  in_line = Assistant { ..scene.assistant, eye: perfectly_watched(scene).assistant.eye }
  on_time = Assistant { ..scene.assistant, delay: 0 }
  cure(
    work_out(Scene { ..scene, assistant: in_line }).is_right(),
    work_out(Scene { ..scene, assistant: on_time }).is_right(),
  )
}
