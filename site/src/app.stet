// The page: the stage, with its words and controls on top.
import browser
import widgets/toasts
import widgets/tooltips
import ./clicks
import ./controls { NextSteps, Toolbar }
import ./inputs
import ./keys
import ./legend { Legend }
import ./panel { NotebookPanel }
import ./readout
import ./renaming { RenameBox }
import ./stage { Stage }

view Page() {
  <main
    class="dark"
    on.mount={clicks.listen_in(element)}
    on.keydown={keys.press(event)}
    on.keydown.escape={keys.escape()}
  >
    <Stage/>
    if readout.ring_label is some((number, place)) {
      <span
        class="ring-number"
        role="img"
        aria-label="Trial {number}'s first crack"
        style.left="{place.x * 100}%"
        style.top="{place.y * 100}%"
      >
        "{number}"
      </span>
    }
    <header>
      <h1>"The Note That Breaks It"</h1>
      <Toolbar/>
    </header>
    <NotebookPanel/>
    <RenameBox/>
    <Legend/>
    <Caption/>
    <ul class="notes" aria-label="Notes found">
      for label in readout.status.labels key label.name {
        <li style.--along="{label.percent}%" class.breaks-it={label.breaks_it}>{label.name}</li>
      }
    </ul>
    <toasts.ToastList/>
    <tooltips.Tooltips/>
  </main>
}

view Caption() {
  <section class="caption" class.low={readout.status.act == :cracking}>
    <h2>{readout.status.headline}</h2>
    if inputs.lead == :person or readout.status.act != :hunting {
      <p>{readout.status.advice}</p>
    } else if inputs.lead == :opening {
      <p>"She's warming up. Slide left and right to lead her, or draw a glass of your own."</p>
    } else {
      <p>"She's hunting by herself. Press anywhere to take over."</p>
    }
    <NextSteps/>
  </section>
}
