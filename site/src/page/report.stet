// The report: where tonight's pieces are, what will be short, and how busy the floor is.
import fields
import icons { Icon }
import extra/data_table
import ../rows { Row, row_of, total_of }
import ../rules/recipes { Recipe, Stage }
import ./game
import ./outlook
import ./stage { show_belt }

const dismiss_buttons = ".toast button"

pub var is_open = false

pub fn toggle() { @is_open = not @is_open }

fn close() {
  @is_open = false
  Window.focus("forecast")
}

// On a phone the report would cover the cell, and so could a toast.
fn show_me(cell: Int) {
  @is_open = false
  for i in reverse 0..Window.find(dismiss_buttons, "aria-label").size {
    Window.click_match(dismiss_buttons, i)
  }

  show_belt(cell)
}

pub view Report() {
  if not @is_open { return }
  <aside id="report" class="report" aria-label="Report" tabindex="-1" on.keydown.escape={close()}>
    <button class="ghost icon small close" aria-label="Close the report" on.click={close()}>
      <Icon name={icons.x}/>
    </button>
    <h2>"Tonight's pieces"</h2>
    <Pieces/>
    <h2>"How busy, in the last hour"</h2>
    <ul>
      for stage in Stage.all { <Stations stage={stage}/> }
      <BusiestBelt/>
    </ul>
  </aside>
}

data Line {
  title: Text,
  ordered: Text,
  waiting: Text,
  on_the_way: Text,
  delivered: Text,
  short: Text,
}

Line is fields.Fields

fn line_of(title: Str, row: Row, short: Int?) -> Line {
  Line {
    title,
    ordered: row.ordered.with_commas(),
    waiting: row.waiting.with_commas(),
    on_the_way: row.on_the_way.with_commas(),
    delivered: row.delivered.with_commas(),
    short: short?.with_commas() else "–",
  }
}

view Pieces() {
  live lines = Recipe.all.map(
    it => line_of(it.title, row_of(game.bakery, it), outlook.shortfall?.pieces(it))
  ) + [line_of("Total", total_of(game.bakery), outlook.shortfall?.total())]
  live columns = [
    ("title", "Recipe"),
    ("ordered", "Ordered"),
    ("waiting", "Waiting"),
    ("on_the_way", "On the way"),
    ("delivered", "In the vans"),
    ("short", "Short"),
  ].map(
    ((field, label)) => data_table.column(field, label, sortable: false, numeric: field != "title")
  )
  live table = data_table.table(@lines, line => line.title, @columns)

  <data_table.Table table={@table} label="Tonight's pieces" cards={false}/>
}

view Stations(stage: Stage) {
  live open = game.bakery.floor.open_stations(stage)

  <li>
    <span>{stage.stations}</span>" "
    if @open.is_empty() {
      <b class="none">"None open"</b>
    } else {
      <span>"{@open.size} open"</span>" "<b>"{game.bakery.stations_percent(@open)}%"</b>
    }
  </li>
}

view BusiestBelt() {
  <li>
    if game.bakery.busiest_belt() is some(cell) {
      <span>"Busiest belt"</span>" "
      <button class="small" on.click={show_me(cell)}>"Show me"</button>" "
      <b>"{game.bakery.belt_percent(cell)}%"</b>
    } else {
      <span>"No open belt carried a tray in the last hour."</span>
    }
  </li>
}
