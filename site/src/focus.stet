// Who has the keys. They sing unless the focus is on something that has its own use for them, so
// it goes back to the stage as soon as a person is done elsewhere.
import ./inputs
import ./world { Input }

// `holder` is the id of the element that gets the focus. If that stayed on the Shelf or in the
// notebook, Up and Down would open the one again or scroll the other.
pub table Occasion  | holder: Literal {
  glass_picked      | "stage"
  notebook_opened   | "trials"
  notebook_clicked  | "stage"
  notebook_closed   | "stage"
  name_refused      | "new-name"
  rename_box_closed | "stage"
}

pub fn move_for(occasion: Occasion) { Window.focus(occasion.holder) }

// Sends a pick from the Shelf or the notebook.
pub fn pick(input: Input) {
  inputs.send(input)
  move_for(:glass_picked)
}

// Someone who's using the pointer can go on singing with the keys. A key that works a button is
// reported as a click too, with a count of 0, and that leaves the focus where it is.
pub fn after_notebook_click(click: PointerEvent) {
  if click.click_count > 0 { move_for(:notebook_clicked) }
}

// This is for a part of the page that uses the arrow keys itself, to scroll or to slide. If they
// went to the world too, they'd move her pitch, and reading the notebook could break the glass.
pub fn keep_arrows(event: KeyEvent) {
  if event.key.starts_with("Arrow") { event.stop_propagation() }
}
