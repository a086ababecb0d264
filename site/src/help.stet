// A button that explains what's on the stage.
import icons { Icon }
import widgets/dialog
import widgets/shortcuts
import ./keys { commands }

pub view Help() {
  var is_open = false

  <button class="ghost icon" aria-label="Help" data-tip="Help" on.click={@is_open = true}>
    <Icon name={icons.info}/>
  </button>
  if @is_open {
    <dialog.Dialog aria-label="How it works" on.close={@is_open = false}>
      <h2 tabindex="-1" autofocus>"How it works"</h2>
      <p>
        "The glass is a lattice of specks and springs, and has a few pitches of its own. "
        "When the singer matches one, each small push adds to the last. "
        "The colors show where the glass is strained."
      </p>
      <p>
        "Linger on a pitch, and the chart above the keys fills in. "
        "A peak that crosses the dashed line breaks the glass when she sings out. "
        "A finger on the stage makes her sing out, and she hums on that pitch once it's lifted."
      </p>
      <p>
        "While a drawing that you've cooled is on the stage, Rename, at the end of the Shelf, gives it a name. "
        "Enter saves it, and Escape leaves the old one. Trials that are already written keep the name they have."
      </p>
      <p>
        "Each glass that you break is written in the Notebook as a trial. "
        "Set up again brings that glass back as it was, and she rests on the pitch that she sang. "
        "Compare draws its chart faintly, and a green ring with its number shows where its crack began. "
        "Remove deletes it, and Copy gives you all of them for a lab report. A reload clears them."
      </p>
      <p>
        "While the focus is in the notebook, Tab goes through its buttons, "
        "the arrow keys only scroll it, and Escape closes it."
      </p>
      <shortcuts.Sheet commands={commands}/>
      <footer><button on.click={@is_open = false}>"Close"</button></footer>
    </dialog.Dialog>
  }
}
