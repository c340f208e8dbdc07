// The tools above the sheet, and their keys.
import icons { Icon }
import widgets/shortcuts
import ./framing
import ./nib { Nib }
import ./pens { Tool }
import ./presses
import ./replay
import ./studio

type Command = choose(Tool) | undo | redo | guides | drop_stroke

data Look { name: Text, key: Text, icon: icons.Drawing, tip: Text }

table look_of(tool: Tool) -> Look {
  :pen    => Look { name: "Pen", key: "p", icon: icons.pen_tool, tip: "Draw in either view" }
  :eraser => Look { name: "Eraser", key: "e", icon: icons.eraser, tip: "Rub out whole strokes" }
  :move   => Look { name: "Move", key: "m", icon: icons.move, tip: "Carry a whole stroke" }
  :bend   => Look { name: "Bend", key: "b", icon: icons.spline, tip: "Pull a part of a stroke" }
  :trim   => Look { name: "Trim", key: "t", icon: icons.scissors, tip: "Rub out a part of a stroke" }
}

fn command_for(tool: Tool) -> shortcuts.Command<Command> {
  shortcuts.Command { id: Command.choose(tool), label: look_of(tool).name, keys: look_of(tool).key }
}

// While a stroke is under way, the only thing that a key can do is to drop it.
live commands: List<shortcuts.Command<Command>> = if pens.is_down {
  [shortcuts.Command { id: Command.drop_stroke, label: "Drop this stroke", keys: "escape" }]
} else {
  Tool.all.map(command_for) + [
    shortcuts.Command { id: Command.guides, label: "Show or hide the guides", keys: "g" },
    shortcuts.Command { id: Command.undo, label: "Undo", keys: "mod+z" },
    shortcuts.Command { id: Command.redo, label: "Redo", keys: "mod+shift+z" },
  ]
}

var listener = shortcuts.Listener()
pub var shows_guides = true

pub fn press_key(event: KeyEvent) {
  match @listener.press(event, @commands) else return {
    :choose(tool) => pens.choose(tool)
    :guides => @shows_guides = not @shows_guides
    :undo => studio.undo_step()
    :redo => studio.redo_step()
    :drop_stroke => pens.abandon()
  }
}

pub view Toolbar() {
  <div class="toolbar">
    <div class="segmented" role="group" aria-label="Tool">
      for tool in Tool.all {
        look = look_of(tool)
        <button
          aria-pressed={pens.tool == tool}
          data-tip={look.tip}
          data-tip-keys={look.key.upper_ascii()}
          on.click={pens.choose(tool)}
        >
          <Icon name={look.icon}/>
          {look.name}
        </button>
      }
    </div>
    <select
      aria-label="Nib"
      value={studio.nib}
      data-notes-presses=""
      on.pointerdown={presses.note(:nib_list, event)}
      on.change={
        presses.note_nib_chosen()
        studio.set_nib(value)
      }
    >
      for nib in Nib.all { <option value={nib.name}>{nib.label}</option> }
    </select>
    <button
      class="ghost icon"
      aria-label="Undo"
      data-tip="Undo"
      data-tip-keys="Ctrl+Z"
      disabled={not studio.can_undo}
      on.click={studio.undo_step()}
    >
      <Icon name={icons.undo_2}/>
    </button>
    <button
      class="ghost icon"
      aria-label="Redo"
      data-tip="Redo"
      data-tip-keys="Ctrl+Shift+Z"
      disabled={not studio.can_redo}
      on.click={studio.redo_step()}
    >
      <Icon name={icons.redo_2}/>
    </button>
    <button
      class="ghost icon"
      aria-label="Guides"
      data-tip="Show or hide the guides"
      data-tip-keys="G"
      aria-pressed={@shows_guides}
      on.click={@shows_guides = not @shows_guides}
    >
      <Icon name={if @shows_guides { icons.eye } else { icons.eye_off }}/>
    </button>
    <button
      class="ghost icon"
      aria-label="Replay"
      data-tip="Watch both pens write it"
      disabled={studio.design.is_blank()}
      on.click={replay.play()}
    >
      <Icon name={icons.play}/>
    </button>
    if framing.can_close_up {
      <button
        class="ghost icon"
        aria-label="Close up"
        data-tip="Close in on the selected pairing"
        aria-pressed={framing.is_close_up}
        on.click={framing.toggle_close_up()}
      >
        <Icon name={icons.zoom_in}/>
      </button>
    }
    <div class="end">
      <button
        class="ghost"
        data-tip="Suggest strokes for the blank pairings"
        disabled={not studio.design.tiles.any(tile => tile.is_blank())}
        on.click={
          studio.sketch_the_rest()
          replay.show_off()
        }
      >
        <Icon name={icons.sparkles}/>
        "Sketch the rest"
      </button>
      <button class="ghost" disabled={studio.design.is_blank()} on.click={studio.clear_all()}>
        <Icon name={icons.trash_2}/>
        "Clear the ink"
      </button>
    </div>
  </div>
}
