// The bar along the bottom, with the rush orders.
import icons { Icon }
import ../rules/recipes { Recipe }
import ./game

pub view Toolbar() {
  <footer class="bar">
    <div class="rush" role="group" aria-label="Rush orders">
      <span><Icon name={icons.zap}/>"Rush"</span>
      for recipe in Recipe.all {
        <button
          class="small heat-{recipe.heat.name}"
          data-tip="Rush {recipe.pieces()} pieces, at {recipe.heat.celsius}°C"
          on.click={game.rush(recipe)}
        >
          {recipe.title}
        </button>
      }
    </div>
  </footer>
}
