// What the colors on the stage stand for.
import icons { Icon }
import ./stage

pub view Legend() {
  <div class="legend">
    if stage.notebook.compared_entry() is some(entry) {
      <p class="compared">
        <span>"Comparing trial {entry.number} · {entry.trial.source.label()}"</span>
        <button class="ghost icon small" aria-label="Stop comparing" on.click={stage.compare(none)}>
          <Icon name={icons.x}/>
        </button>
      </p>
    }
  </div>
}
