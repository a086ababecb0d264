// A button that explains what's on the stage.
import icons { Icon }
import widgets/dialog
import widgets/shortcuts
import ./controls { commands }

pub view Help() {
  var is_open = false

  <button class="ghost icon" aria-label="Help" data-tip="Help" on.click={@is_open = true}>
    <Icon name={icons.info}/>
  </button>
  if @is_open {
    <dialog.Dialog aria-label="How it works" on.close={@is_open = false}>
      <h2 tabindex="-1" autofocus>"How it works"</h2>
      <p>
        "The glass is a lattice of specks and springs, and has a few pitches of its own. "
        "When the singer matches one, each small push adds to the last. "
        "The colors show where the glass is strained."
      </p>
      <p>
        "Linger on a pitch, and the chart above the keys fills in. "
        "A peak that crosses the dashed line breaks the glass when she sings out."
      </p>
      <shortcuts.Sheet commands={commands}/>
      <footer><button on.click={@is_open = false}>"Close"</button></footer>
    </dialog.Dialog>
  }
}
