// The keyboard's shortcuts, and the dialog that explains the bakery.
import widgets/dialog
import widgets/shortcuts { Command }
import ../rules/recipes { Recipe }
import ./game
import ./legend
import ./pace
import ./report
import ./tabs
import ./tools { Tool }

type Wish = tool(Tool) | undo | rush(Recipe) | report | traffic | pause | help

const tool_commands =
  Tool.all.map(tool => Command { id: Wish.tool(tool), label: tool.label, keys: tool.shortcut })

const rush_commands = Recipe.all.map(recipe => Command {
  id: Wish.rush(recipe),
  label: "Rush: {recipe.title}",
  keys: "{Int(recipe) + 1}",
})

const commands = tool_commands + rush_commands + [
  Command { id: Wish.undo, label: "Undo", keys: "mod+z" },
  Command { id: Wish.report, label: "Report", keys: "n" },
  Command { id: Wish.traffic, label: "Traffic", keys: "t" },
  Command { id: Wish.pause, label: "Pause or go on", keys: "p" },
  Command { id: Wish.help, label: "Help", keys: "?" },
]

var listener = shortcuts.Listener()
var is_open = false

pub fn open() { @is_open = true }

pub fn press(event: KeyEvent) {
  wish = @listener.press(event, commands) else return
  if event.repeat { return }
  match wish {
    :tool(tool) => {
      tools.pick_up(tool)
      Window.focus("floor")
    }
    :undo => game.undo()
    :rush(recipe) => game.rush(recipe)
    :report => {
      report.toggle()
      Window.focus(if report.is_open { "report" } else { "floor" })
    }
    :traffic => legend.toggle()
    :pause => pace.set_speed(if pace.speed == :paused { :normal } else { :paused })
    :help => open()
  }
}

action ask_to_start_over() {
  skip if running

  @is_open = false
  is_sure = await dialog.confirm(
    "Start over?",
    detail: "All your changes to the floor will be lost, and your nights will be lost too.",
    accept: "Go back to the first floor",
    is_destructive: true,
  )
  if is_sure { tabs.start_over() }
}

pub view Help() {
  if not @is_open { return }
  <dialog.Dialog class="help" aria-label="How the bakery works" on.close={@is_open = false}>
    <h2 tabindex="-1" autofocus>"Rising dough can't be paused"</h2>
    <p>
      "So nothing is mixed here until its whole journey is booked. The scheduler starts from a free "
      "deck in an oven at the right heat, and works backward to a rising room and a mixer. Each "
      "green spark on the belts is one such booking."
    </p>
    <p>
      "The ovens can't quite fill the orders by dawn. Join up the cold oven, add some others, and "
      "draw belts round the busy stretches. Fill every order, and the next night brings more."
    </p>
    <p>
      "The top bar says what dawn will bring if you touch nothing more. Tap that for a report, and "
      "turn on Traffic to see where the floor is crowded."
    </p>
    <p>"A rush order, in pink, can push aside any standing order that hasn't been mixed yet."</p>
    <p>
      "With a keyboard, press a tool's key, move with the arrows, and press Enter. A belt takes an "
      "Enter at each end. Zoom with + and -."
    </p>
    <shortcuts.Sheet commands={commands}/>
    <footer>
      <button on.click={ask_to_start_over()}>"Start over"</button>
      <button class="primary" on.click={@is_open = false}>"Back to the floor"</button>
    </footer>
  </dialog.Dialog>
}
