// The names that the page gives its drawings, and the box that changes one.
import browser
import widgets/dialog
import ./focus
import ./inputs
import ./names { Names, Refusal }

pub var names = Names.new()

// Watch may move on while the box is open, so this needn't be the glass that's on the stage.
var drawing: Size? = none
var typed = ""
var refusal: Refusal? = none

pub fn open(index: Size) {
  (@drawing, @typed, @refusal) = (index, @names.of(:drawing(index)), none)
}

fn close() {
  @drawing = none
  focus.move_for(:rename_box_closed)
}

fn save(index: Size) {
  @refusal = @names.rename(index, @typed)
  if @refusal is none { close() } else { focus.move_for(:name_refused) }
}

pub view RenameBox() {
  // Nothing that's done in the box sends the world an input, or changes who is leading her.
  claim never uses inputs.send
  claim never uses inputs.pause
  claim never uses inputs.toggle_recital

  if @drawing is some(index) {
    <dialog.Dialog aria-labelledby="rename-title" on.close={close()}>
      <h2 id="rename-title">"Rename this drawing"</h2>
      <form on.submit={save(index)}>
        <label>
          "Name"
          <input
            id="new-name"
            autofocus
            autocomplete="off"
            aria-invalid={@refusal is not none}
            value={edit @typed}
            on.mount={element.select()}
            on.input={@refusal = none}
          />
        </label>
        if @refusal is some(why) { <p class="alert danger" role="alert">{why.reason}</p> }
        <small class="muted">"Trials that are already written keep the name they have."</small>
        <footer>
          <button type="button" on.click={close()}>"Cancel"</button>
          <button class="primary">"Save"</button>
        </footer>
      </form>
    </dialog.Dialog>
  }
}
