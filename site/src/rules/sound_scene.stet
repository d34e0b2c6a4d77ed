// What's asked of any scene that comes from outside the page, whether it's in a link or was kept.
import json
import ./pass { passer_shirt }
import ./scene { Player, Scene }

// Times are shown to a hundredth of a second.
pub type SoundScene = Scene
  where not has_twins(it.play.attackers)
    and not has_twins(it.play.defenders)
    and it.play.attackers.all(player => player.shirt != passer_shirt)
    and it.assistant.delay % 10 == 0

// The page names players by their shirts.
fn has_twins(team: [Player]) -> Bool { Set.of(team.map(it => it.shirt)).size < team.size }

// A setup is kept in this form.
pub proof fn a_kept_setup_reads_back(scene: SoundScene?) {
  claim json.try_decode<SoundScene?>(json.encode(scene)) == some(scene)
}
