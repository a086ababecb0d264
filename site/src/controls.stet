// The buttons.
import icons { Icon }
import widgets/menus
import ./focus { pick }
import ./help { Help }
import ./inputs { send }
import ./panel
import ./readout
import ./renaming
import ./rules/shapes { Shape }
import ./world { Tool }

pub view Toolbar() {
  <div class="toolbar">
    <div class="segmented" role="group" aria-label="Tool">
      <ToolButton tool={:voice} label="Sing"><Icon name={icons.audio_waveform}/></ToolButton>
      <ToolButton tool={:scratcher} label="Scratch"><Icon name={icons.slice}/></ToolButton>
      <ToolButton tool={:putty} label="Putty"><Icon name={icons.droplet}/></ToolButton>
    </div>
    <button
      class="ghost"
      aria-label="Polish"
      data-tip="Take off the scratches and the putty"
      disabled={not readout.status.can_polish}
      on.click={send(:polish)}
    >
      <Icon name={icons.sparkles}/><span>"Polish"</span>
    </button>
    <button class="ghost" aria-label="Draw" on.click={send(:start_drawing)}>
      <Icon name={icons.pencil}/><span>"Draw"</span>
    </button>
    <menus.Menu class="ghost" aria-label="Shelf">
      view label() { <Icon name={icons.wine}/><span>"Shelf"</span> }
      for shape in Shape.all {
        <menus.MenuItem on.click={pick(:choose(shape))}>{shape.label}</menus.MenuItem>
      }
      for index in 0..readout.status.drawing_count {
        <menus.MenuItem on.click={pick(:reopen(index))}>
          {renaming.names.of(:drawing(index))}
        </menus.MenuItem>
      }
      if readout.status.cooled_drawing is some(index) {
        <hr/>
        <menus.MenuItem on.click={renaming.open(index)}>"Rename"</menus.MenuItem>
      }
    </menus.Menu>
    <button
      class="ghost"
      aria-label="Watch"
      aria-pressed={inputs.lead != :person}
      data-tip="Let her work through the shelf by herself"
      on.click={inputs.toggle_recital()}
    >
      <Icon name={icons.play}/><span>"Watch"</span>
    </button>
    <button
      class="ghost"
      aria-label="Notebook"
      aria-expanded={panel.is_open}
      data-tip="Your trials, to compare and to set up again"
      on.click={
        panel.toggle()
        focus.after_notebook_click(event)
      }
    >
      <Icon name={icons.notebook_text}/><span>"Notebook"</span>
    </button>
    <Help/>
  </div>
}

view ToolButton(tool: Tool, label: Str, children: view()) {
  live can_use = readout.status.act == :hunting

  <button
    aria-label={label}
    aria-pressed={@can_use and readout.status.tool == tool}
    disabled={not @can_use}
    on.click={send(:use(tool))}
  >
    children()
    <span>{label}</span>
  </button>
}

// What can be done with a drawing, or with a broken glass.
pub view NextSteps() {
  <div class="next-steps">
    match readout.status.act {
      :drawing => {
        <button class="ghost" on.click={send(:stop_drawing)}>"Cancel"</button>
        <button class="ghost" on.click={send(:undo)}>"Undo"</button>
        <button class="ghost" aria-pressed={readout.status.is_mirrored} on.click={send(:mirror)}>
          "Mirror"
        </button>
        <button class="primary" disabled={not readout.status.can_cool} on.click={send(:cool)}>
          "Cool it"
        </button>
      }
      :shattered => <button class="primary" on.click={send(:gather)}>"Reassemble"</button>
      :mended => {
        <input
          type="range"
          aria-label="Trace the cracks"
          min="1"
          max={readout.status.break_count}
          value={readout.status.traced}
          on.keydown={focus.keep_arrows(event)}
          on.input={send(:trace(value))}
        />
        <span class="count">"Bond {readout.status.traced} of {readout.status.break_count}"</span>
        <button class="primary" on.click={send(:melt)}>"Melt it whole"</button>
      }
      else => {}
    }
  </div>
}
