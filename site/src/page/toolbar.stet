// The bar along the bottom, with the tools, Undo and the rush orders.
import icons { Icon }
import ../rules/recipes { Recipe }
import ./game
import ./tools { Tool }

table icon_of(tool: Tool) -> icons.Drawing {
  :look   => icons.hand
  :belt   => icons.route
  :oven   => icons.flame
  :room   => icons.warehouse
  :spiral => icons.shell
  :mixer  => icons.cooking_pot
  :erase  => icons.eraser
}

// The button is about to be disabled, so it passes the focus on.
fn undo() {
  game.undo()
  Window.focus("floor")
}

pub view Toolbar() {
  <footer class="bar">
    <div class="segmented tools" role="group" aria-label="Tools">
      for tool in Tool.all {
        <button
          aria-label={tool.label}
          aria-pressed={tools.tool == tool}
          on.click={tools.pick_up(tool)}
        >
          <Icon name={icon_of(tool)}/><span>{tool.label}</span>
        </button>
      }
    </div>
    <button
      class="undo"
      aria-label="Undo"
      data-tip="Undo the last belt or station"
      disabled={not game.bakery.can_undo()}
      on.click={undo()}
    >
      <Icon name={icons.undo_2}/><span>"Undo"</span>
    </button>
    <p class="hint" role="status">{tools.hint()}</p>
    <div class="rush" role="group" aria-label="Rush orders">
      <span><Icon name={icons.zap}/>"Rush"</span>
      for recipe in Recipe.all {
        <button
          class="small heat-{recipe.heat.name}"
          data-tip="Rush {recipe.pieces()} pieces, at {recipe.heat.celsius}°C"
          on.click={game.rush(recipe)}
        >
          {recipe.title}
        </button>
      }
    </div>
  </footer>
}
