// The records under the ballroom: a chart of crazes, a table of looks and the house's ledger.
import browser
import fields
import extra/data_table { column }
import widgets/tabs
import ../desk
import ../draw/craze_chart { Axes, look_at }
import ../draw/pen { Point, wipe }
import ../rules/accounts { rent }
import ../rules/looks { Look, all_looks }
import ../rules/trends { Craze, crazes_in }
import ../season
import ./look_button { LookButton }
import ../rules/words { money }

table Leaf | label: Str {
  crazes   | "Crazes"
  looks    | "Looks"
  ledger   | "Ledger"
}

live crazes = crazes_in(season.game.history)

pub view Almanac() {
  var leaf = Leaf.crazes

  <section class="panel" aria-label="Almanac">
    <tabs.Tabs
      id="almanac"
      aria-label="Almanac"
      items={Leaf.all}
      selected={@leaf}
      on.select={@leaf = value}
    >
      view label(tab) { {tab.label} }
    </tabs.Tabs>
    <tabs.Panel id="almanac" class="leaf">
      match @leaf {
        :crazes => <CrazeChart/>
        :looks => <Looks/>
        :ledger => <Ledger/>
      }
    </tabs.Panel>
  </section>
}

view CrazeChart() {
  var width = 0.0
  var pointer: Point? = none

  live axes = Axes.fitting(@width, @crazes)
  live pointed: Look? = if @pointer is some(at) { look_at(at, @axes, @crazes) } else { none }

  fn point(event: PointerEvent) { @pointer = Point { x: event.x, y: event.y } }

  // The place that was tapped may now be another wave's.
  task forget_pointer {
    restart on @width, @crazes

    @pointer = none
  }

  fn follow_width(canvas: HTMLCanvasElement) {
    ResizeObserver(_ => @width = canvas.get_bounding_client_rect().width).observe(canvas)
  }

  task paint {
    run while @width > 0.0
    restart on @width, @crazes, desk.traced, @pointed

    pen = document.element("canvas#crazes").get_context("2d") else return
    wipe(pen, @width, craze_chart.height)
    craze_chart.paint(pen, @axes, @crazes, desk.traced, @pointed)
  }

  <p class="caption">"How many craved each look, ball by ball"</p>
  <div class="chart">
    // A finger leaves as soon as it's lifted, so the name stays until the next tap.
    <canvas
      id="crazes"
      role="img"
      aria-label="A chart of crazes. The Looks tab has their figures."
      style.height="{craze_chart.height}px"
      on.mount={follow_width(element)}
      on.pointermove={point(event)}
      on.pointerup={point(event)}
      on.pointerleave={if not event.touch { @pointer = none }}
      on.pointercancel={@pointer = none}
    ></canvas>
    if @pointer is some(at) and @pointed is some(look) {
      <span
        id="wave"
        role="status"
        style.left="{at.x}px"
        style.top="{at.y}px"
        style.translate="{-100.0 * at.x / @width}% -170%"
      >
        {look.label()}
      </span>
    }
  </div>
}

data LookRow {
  index: Int,
  name: Text,
  craving: Int,
  change: Int,
  worth: Int,
  off_it: Int,
  nostalgic: Int,
}

LookRow is fields.Fields

fn look_row(craze: Craze) -> LookRow {
  society = season.game.society
  LookRow {
    index: craze.look.index(),
    name: craze.look.label(),
    craving: craze.now(),
    change: craze.change(),
    worth: society.means_of_those_craving(craze.look).sum(),
    off_it: society.count(craze.look, :off_it),
    nostalgic: society.count(craze.look, :nostalgic),
  }
}

view Looks() {
  live rows = @crazes.map(craze => look_row(craze))
  live columns = [
    column("name", "Look", width: 175),
    column("craving", "Crave it", numeric: true),
    column("change", "Change", numeric: true),
    column("worth", "Their means", numeric: true),
    column("off_it", "Off it", numeric: true),
    column("nostalgic", "Nostalgic", numeric: true),
  ]
  live table =
    data_table.table(@rows, row => row.name, @columns, default_sort: "-worth", is_paged: false)

  <data_table.Table table={@table} label="Looks that have been craved" cards={false} class="sheet">
    view cell(row, field) {
      match field {
        "name" => <LookButton look={all_looks[row.index]}/>
        "worth" => "{money(row.worth)}"
        "change" if row.change > 0 => "+{row.change}"
        else => "{@table.cell_text(row, field)}"
      }
    }
  </data_table.Table>
}

data LedgerRow {
  ball: Int,
  sold: Int,
  burst: Int,
  takings: Int,
  refunds: Int,
  spent: Int,
  commission: Int,
  change: Int,
}

LedgerRow is fields.Fields

fn ledger_row(index: Int) -> LedgerRow {
  night = season.game.ledger[index]
  LedgerRow {
    ball: index + 1,
    sold: night.sold,
    burst: night.burst,
    takings: night.takings,
    refunds: night.refunds,
    spent: night.spent,
    commission: night.commission,
    change: night.change(),
  }
}

view Ledger() {
  live rows = List.filled_by(season.game.ledger.size, index => ledger_row(index))
  live columns = [
    column("ball", "Ball", width: 72),
    column("sold", "Sold", width: 72, numeric: true),
    column("burst", "Burst", width: 76, numeric: true),
    column("takings", "Takings", width: 92, numeric: true),
    column("refunds", "Refunds", width: 94, numeric: true),
    column("spent", "Spent", width: 84, numeric: true),
    column("commission", "Commission", width: 120, numeric: true),
    column("change", "Change", width: 94, numeric: true),
  ]
  live table =
    data_table.table(@rows, row => "{row.ball}", @columns, default_sort: "-ball", is_paged: false)

  <p class="caption">"Each change in the purse is after {money(rent)} rent"</p>
  <data_table.Table
    table={@table}
    label="Each ball's accounts"
    empty="You haven't been to a ball yet."
    cards={false}
    class="sheet"
  >
    view cell(row, field) {
      match field {
        "takings" => "{money(row.takings)}"
        "refunds" => "{money(row.refunds)}"
        "spent" => "{money(row.spent)}"
        "commission" => "{money(row.commission)}"
        "change" => "{money(row.change)}"
        else => "{@table.cell_text(row, field)}"
      }
    }
  </data_table.Table>
}
