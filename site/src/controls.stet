// The buttons, and the keys that do the same.
import icons { Icon }
import widgets/menus
import widgets/shortcuts { Command }
import ./help { Help }
import ./inputs { send }
import ./panel
import ./renaming
import ./rules/shapes { Shape }
import ./stage
import ./world { Input, Tool }

// What a key does. The notebook's key sends nothing to the world.
pub type Order = send(Input) | toggle_notebook

pub const commands: List<Command<Order>> = [
  Command { id: :send(:slide(0.5)), label: "Sing higher", keys: "right" },
  Command { id: :send(:slide(-0.5)), label: "Sing lower", keys: "left" },
  Command { id: :send(:slide(0.1)), label: "Sing a little higher", keys: "shift+right" },
  Command { id: :send(:slide(-0.1)), label: "Sing a little lower", keys: "shift+left" },
  Command { id: :send(:sing_out(true)), label: "Sing out", keys: "up" },
  Command { id: :send(:sing_out(false)), label: "Hum", keys: "down" },
  Command { id: :send(:use(:voice)), label: "Sing", keys: "v" },
  Command { id: :send(:use(:scratcher)), label: "Scratch", keys: "s" },
  Command { id: :send(:use(:putty)), label: "Putty", keys: "p" },
  Command { id: :send(:gather), label: "Reassemble", keys: "r" },
  Command { id: :send(:melt), label: "Melt it whole", keys: "m" },
  Command { id: :send(:start_drawing), label: "Draw", keys: "d" },
  Command { id: :send(:undo), label: "Undo a line", keys: "mod+z" },
  Command { id: :send(:cool), label: "Cool the drawing", keys: "c" },
  Command { id: :toggle_notebook, label: "Open or close the notebook", keys: "n" },
]

pub fn carry_out(order: Order) {
  match order {
    :send(input) => send(input)
    :toggle_notebook => panel.toggle()
  }
}

// Up and Down would open the Shelf again, or scroll the notebook, if the focus stayed there.
pub fn pick(input: Input) {
  send(input)
  stage.take_focus()
}

pub view Toolbar() {
  <div class="toolbar">
    <div class="segmented" role="group" aria-label="Tool">
      <ToolButton tool={:voice} label="Sing"><Icon name={icons.audio_waveform}/></ToolButton>
      <ToolButton tool={:scratcher} label="Scratch"><Icon name={icons.slice}/></ToolButton>
      <ToolButton tool={:putty} label="Putty"><Icon name={icons.droplet}/></ToolButton>
    </div>
    <button
      class="ghost"
      aria-label="Polish"
      data-tip="Take off the scratches and the putty"
      disabled={not stage.status.can_polish}
      on.click={send(:polish)}
    >
      <Icon name={icons.sparkles}/><span>"Polish"</span>
    </button>
    <button class="ghost" aria-label="Draw" on.click={send(:start_drawing)}>
      <Icon name={icons.pencil}/><span>"Draw"</span>
    </button>
    <menus.Menu class="ghost" aria-label="Shelf">
      view label() { <Icon name={icons.wine}/><span>"Shelf"</span> }
      for shape in Shape.all {
        <menus.MenuItem on.click={pick(:choose(shape))}>{shape.label}</menus.MenuItem>
      }
      for index in 0..stage.status.drawing_count {
        <menus.MenuItem on.click={pick(:reopen(index))}>
          {stage.names.of(:drawing(index))}
        </menus.MenuItem>
      }
      if stage.status.cooled_drawing is some(index) {
        <hr/>
        <menus.MenuItem on.click={renaming.open(index)}>"Rename"</menus.MenuItem>
      }
    </menus.Menu>
    <button
      class="ghost"
      aria-label="Watch"
      aria-pressed={inputs.lead != :person}
      data-tip="Let her work through the shelf by herself"
      on.click={inputs.toggle_recital()}
    >
      <Icon name={icons.play}/><span>"Watch"</span>
    </button>
    <button
      class="ghost"
      aria-label="Notebook"
      aria-expanded={panel.is_open}
      data-tip="Your trials, to compare and to set up again"
      on.click={
        panel.toggle()
        panel.return_keys_after(event)
      }
    >
      <Icon name={icons.notebook_text}/><span>"Notebook"</span>
    </button>
    <Help/>
  </div>
}

view ToolButton(tool: Tool, label: Str, children: view()) {
  live can_use = stage.status.act == :hunting

  <button
    aria-label={label}
    aria-pressed={@can_use and stage.status.tool == tool}
    disabled={not @can_use}
    on.click={send(:use(tool))}
  >
    children()
    <span>{label}</span>
  </button>
}

// What can be done with a drawing, or with a broken glass.
pub view NextSteps() {
  <div class="next-steps">
    match stage.status.act {
      :drawing => {
        <button class="ghost" on.click={send(:stop_drawing)}>"Cancel"</button>
        <button class="ghost" on.click={send(:undo)}>"Undo"</button>
        <button class="ghost" aria-pressed={stage.status.is_mirrored} on.click={send(:mirror)}>
          "Mirror"
        </button>
        <button class="primary" disabled={not stage.status.can_cool} on.click={send(:cool)}>
          "Cool it"
        </button>
      }
      :shattered => <button class="primary" on.click={send(:gather)}>"Reassemble"</button>
      :mended => {
        <input
          type="range"
          aria-label="Trace the cracks"
          min="1"
          max={stage.status.break_count}
          value={stage.status.traced}
          on.keydown={if event.key.starts_with("Arrow") { event.stop_propagation() }}
          on.input={send(:trace(value))}
        />
        <span class="count">"Bond {stage.status.traced} of {stage.status.break_count}"</span>
        <button class="primary" on.click={send(:melt)}>"Melt it whole"</button>
      }
      else => {}
    }
  </div>
}
