// The page's notebook, and the panel that shows it. That isn't modal, so the stage can be played
// beside it.
import icons { Icon }
import widgets/toasts
import ./focus { pick }
import ./inputs
import ./notebook { Entry, Notebook }
import ./report
import ./status { note_text, scratch_text }
import ./thumbnail { Thumbnail }
import ./trial { Finding, Trial }

pub var notebook = Notebook.new()
pub var is_open = false

// A glass that she breaks by herself isn't a trial.
pub fn take_down(finding: Finding) { @notebook.take_down(finding, inputs.lead == :person) }

pub fn toggle() {
  @is_open = not @is_open
  focus.move_for(if @is_open { :notebook_opened } else { :notebook_closed })
}

fn copy_trials() {
  entries = @notebook.entries()
  done = "Copied {entries.size.with_noun("trial", "trials")}."
  if await Clipboard.write(report.of(entries)) {
    toasts.show(done, kind: :success)
  } else {
    toasts.show("This browser wouldn't copy the trials.", kind: :error)
  }
}

pub view NotebookPanel() {
  live entries = @notebook.entries().reversed()

  if @is_open {
    <aside
      class="notebook"
      aria-labelledby="notebook-title"
      on.keydown={focus.keep_arrows(event)}
      on.click={focus.after_notebook_click(event)}
    >
      <header>
        <h2 id="notebook-title">"Trials"</h2>
        <button class="small" disabled={@entries.is_empty()} on.click={await copy_trials()}>
          "Copy"
        </button>
        <button class="ghost icon small" aria-label="Close the notebook" on.click={toggle()}>
          <Icon name={icons.x}/>
        </button>
      </header>
      <div id="trials" tabindex="-1">
        if @entries.is_empty() {
          <p class="muted">
            "No trials yet. To make one, lead her to a note that breaks the glass, and press and hold. "
            "A glass that she breaks by herself doesn't count."
          </p>
        } else {
          <ol>
            for entry in @entries { <Card entry={entry}/> }
          </ol>
        }
      </div>
    </aside>
  }
}

view Card(entry: Entry) {
  live is_compared = @notebook.compared == entry.number

  trial = entry.trial

  <li id="trial-{entry.number}">
    <h3>"Trial {entry.number} · {trial.name}"</h3>
    <Thumbnail trial={trial}/>
    <p>{handiwork_text(trial)}</p>
    <dl>
      <dt>"Sung"</dt>
      <dd>{note_text(trial.sung)}</dd>
      <dt>"Own note"</dt>
      <dd>{note_text(trial.own_note)}</dd>
      <dt>"Began"</dt>
      <dd>{scratch_text(trial.first)}</dd>
      <dt>"Shards"</dt>
      <dd>
        if entry.shards is some(count) { "{count}" }
      </dd>
    </dl>
    <footer>
      <button
        class="small"
        aria-label="Set up again: trial {entry.number}"
        on.click={pick(:set_up(trial))}
      >
        "Set up again"
      </button>
      <button
        class="small"
        aria-label="Compare trial {entry.number}"
        aria-pressed={@is_compared}
        on.click={@notebook.compare(if @is_compared { none } else { entry.number })}
      >
        "Compare"
      </button>
      <button
        class="ghost small"
        aria-label="Remove trial {entry.number}"
        on.click={@notebook.remove(entry.number)}
      >
        "Remove"
      </button>
    </footer>
  </li>
}

// It stays in sight while the notebook is closed.
pub view Comparison() {
  if @notebook.compared_entry() is some(entry) {
    <p class="compared">
      <span>"Comparing trial {entry.number} · {entry.trial.name}"</span>
      <button
        class="ghost icon small"
        aria-label="Stop comparing"
        on.click={@notebook.compare(none)}
      >
        <Icon name={icons.x}/>
      </button>
    </p>
  }
}

fn handiwork_text(trial: Trial) -> Text {
  scratches = if trial.is_scratched() { "Scratched" } else { "Not scratched" }
  presses = trial.putty_presses()
  if presses == 0 { return "{scratches}, no putty" }
  "{scratches}, {presses.with_noun("press", "presses")} of putty"
}
