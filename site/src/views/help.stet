import icons { Icon }
import widgets/dialog
import widgets/shortcuts
import ../state/keys

pub view Help() {
  var is_open = false

  <button class="ghost small" on.click={@is_open = true}><Icon name={icons.info}/>"Help"</button>
  if @is_open {
    <dialog.Dialog class="help" aria-label="How it works" on.close={@is_open = false}>
      <header class="row">
        <h2>"How it works"</h2>
        <button class="small end" on.click={@is_open = false}>"Close"</button>
      </header>
      <h3 class="step-truth">"1. The truth"</h3>
      <p>
        "An attacker is in an offside position if, as the ball is played, he’s beyond the "
        "second-last defender, the ball and the halfway line. Level is onside. Players are points "
        "here, so a trailing boot doesn’t count."
      </p>
      <h3 class="step-angle">"2. The angle"</h3>
      <p>
        "Nobody paints the offside line, so the assistant uses a line of sight through the defender, "
        "or through the ball if that’s further on. From level with it, the two lines are one. From "
        "anywhere else they cross like scissors, and a different defender may even look second-last."
      </p>
      <h3 class="step-glance">"3. The glance"</h3>
      <p>
        "The assistant can’t watch the kick and the line at once. During the delay everyone keeps "
        "running, the assistant too. A player stops altogether where his run would leave the pitch. "
        "The ball still counts from where it was played."
      </p>
      <p>"Real assistants learn to allow for both errors. This one allows for neither."</p>
      <h3>"Sliders"</h3>
      <p>
        "A slider stretches to reach a piece that’s far away, and keeps its scale while you use it. On "
        "a phone, tap one or drag it sideways. Scrolling past it changes nothing."
      </p>
      <h3>"Round figures"</h3>
      <p>
        "This switch, or the R key, writes every length to one decimal, and never changes a call. A "
        "length usually goes to the nearer tenth. It goes to the other one if a sum wouldn’t add up, "
        "or if an offside would read 0.0 m. This browser remembers the switch, and it isn’t in a link."
      </p>
      <h3>"Plan an evening"</h3>
      <p>
        "“Add to evening” copies a setup to the list on Evening, which holds up to 20 calls. There you "
        "can rename, move or remove one, open it as A, or replace its setup with A. Undo, Redo and "
        "Copy link there act on the whole list."
      </p>
      <h3>"Run it, and go over it"</h3>
      <p>
        "In Quiz, “Run the evening” asks each call once, and hides its name until it’s answered. A "
        "skipped call counts for nobody. The debrief gives both scores, and says whether getting in "
        "line or looking on time would cure each of the assistant’s mistakes. Then you can ask the "
        "missed ones again, or press Done."
      </p>
      <h3>"Other tabs, and Back"</h3>
      <p>
        "Every tab shows the same list and the same quiz scores, and so does a page that you go back "
        "to. A change to the list elsewhere empties this page’s Undo and Redo for it. Each tab has its "
        "own setups, question and run, and the browser keeps the setups and the run that changed last."
      </p>
      <h3>"Keys"</h3>
      <p>
        "The arrow keys move the piece that has the focus, and Shift takes longer strides. Enter "
        "selects it, for the controls below the pictures. To move a call on Evening, press Enter on its "
        "handle, then Up or Down, and Enter again."
      </p>
      <shortcuts.Sheet commands={keys.commands}/>
    </dialog.Dialog>
  }
}
