// How to play.
import icons { Icon }
import widgets/dialog
import widgets/shortcuts
import ../rules/judge { Ribbon }
import ../state/commands

pub view Help() {
  var is_open = false

  <button class="icon" aria-label="How to play" data-tip="How to play" on.click={@is_open = true}>
    <Icon name={icons.circle_question_mark}/>
  </button>
  if @is_open {
    <dialog.Dialog class="help" aria-label="How to play" on.close={@is_open = false}>
      // The focus starts here, or a long help would open scrolled to its button.
      <h2 tabindex="-1" autofocus>"The judge comes in ten days"</h2>
      <div class="parts">
        <div>
          <p>
            "Carve a fresh pumpkin so that its face matches the portrait "
            <em>"after"</em>
            " it has sagged."
          </p>
          <ol>
            <li>"Choose a cutter, and click the pumpkin to stamp it."</li>
            <li>"Drag the cut to move it, and drag its knob to turn it."</li>
            <li>"Slide through the days to see what becomes of it."</li>
            <li>"Call the judge when your marks are high enough for a ribbon."</li>
          </ol>
          <p>
            "The shell slumps most where it has least support: above wide cuts, and out at the cheeks. A piece that's cut off from the rest falls out at once."
          </p>
          <p>
            "The judge looks only at the openings, and only on the portraits' days. Your mark is the area that's open in both faces, out of all that's open in either."
          </p>
          <p>
            "{Ribbon.yellow.needs}% on every portrait wins a yellow ribbon, {Ribbon.red.needs}% a red and {Ribbon.blue.needs}% a blue. A portrait doesn't have to be all gold."
          </p>
        </div>
        <shortcuts.Sheet commands={commands.keyed}/>
      </div>
      <h3>"Blind rounds and blind dares"</h3>
      <p>
        "You get five pumpkins and no hints, and you see cuts sag only once you've entered them. Calling the judge uses a pumpkin, and can't be taken back. The card then keeps that pumpkin for you to correct against, and you can choose any on the shelf to go back to its cuts."
      </p>
      <p>"Your best mark gives the ribbon. A blue ribbon or the fifth pumpkin ends the round."</p>
      <h3>"Show someone"</h3>
      <p>
        "“Save a picture”, by the pumpkin, downloads your carving on the first night, day 5 and day 10, with its marks. Until a blind round ends, it only works for cuts that the judge has marked."
      </p>
      <footer>
        <button class="primary" on.click={@is_open = false}>"Back to the pumpkin"</button>
      </footer>
    </dialog.Dialog>
  }
}
