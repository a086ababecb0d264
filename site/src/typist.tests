// What each key in Help should do, for the tests that try them all after the focus has moved.
import test_tabs { BrowserTab, role, wait }
import widgets/shortcuts { Command }
import ./keys { Order }
import ./rules/pitch { hertz }
import ./visitor { expect_break, headline, is_resting }

// How things stand before the key. She's on `note`, which breaks the glass if she sings out, or at
// a hum if it's fragile. `headline` is what the page says if she's left alone.
pub data Scene {
  note: F32,
  headline: Text,
  is_resting: Bool = false,
  is_fragile: Bool = false,
  has_notebook_open: Bool = false,
}

pub fn chord_of(command: Command<Order>) -> Text { command.keys.replace("mod", "ctrl") }

// Presses the command's key, wherever the focus is.
pub fn expect_key_to_work(tab: BrowserTab, command: Command<Order>, scene: Scene) {
  sung = scene.headline.cut_text(" Hz").0
  tab.press(chord_of(command))
  expect tab.count(role(:menu)) == 0
  wait(200ms)
  match command.id {
    :send(:slide(semitones)) => {
      expect not headline(tab).starts_with(sung) and not is_resting(tab)

      // A fragile glass breaks before she has quite got there.
      if scene.is_fragile { return }
      wait(1800ms)
      expect headline(tab).contains(" {hertz(scene.note + semitones)} Hz ")
    }
    :send(:sing_out(is_loud)) if is_loud or scene.is_fragile => {
      expect_break(tab, 3s)
      expect headline(tab) == "{sung} Hz breaks it"
    }
    :send(:sing_out(_)) => {
      expect not is_resting(tab)
      wait(4800ms)
      expect headline(tab) == scene.headline
    }
    :send(:use(_)) => expect tab.attribute(command.label, "aria-pressed") == "true"
    :send(:start_drawing) => expect headline(tab) == "Draw in molten glass"
    :toggle_notebook => {
      for part in ["Trials", "Close the notebook"] {
        expect tab.is_visible(part) == not scene.has_notebook_open
      }

      expect is_resting(tab) == scene.is_resting
    }

    // There's nothing for the other keys to do to a whole glass.
    else => {
      wait(1800ms)
      expect headline(tab) == scene.headline and is_resting(tab) == scene.is_resting
    }
  }
}
