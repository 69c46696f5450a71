// The last step of a design: how many, and for how much.
import ../rules/moves { Plan, wand_fee }
import ../rules/register { EditionSize, Price, rare_size }
import ../rules/soap { Design }
import ../season
import ./dial { Dial }
import ../rules/words { money }

pub view Announcement(design: Design) {
  var size: EditionSize = 20
  var price: Price = 30
  var is_size_mistyped = false
  var is_price_mistyped = false

  live plan = Plan { design, size: @size, price: @price }
  live refusal = season.game.refusal(:announce(@plan))
  live buyers = season.game.first_day_sales(@plan)

  <form on.submit={season.play(:announce(@plan))}>
    <Dial
      label="Edition"
      name="Edition size"
      number={@size}
      scale={:edition_size}
      is_mistyped={edit @is_size_mistyped}
      on.turn={@size = value}
    />
    <Dial
      label="Price £"
      name="Price"
      number={@price}
      scale={:price}
      is_mistyped={edit @is_price_mistyped}
      on.turn={@price = value}
    />
    <p id="forecast">
      if @refusal is some(refusal) {
        {refusal.reason}
      } else {
        "{@buyers} would buy it today. "
        if @size <= rare_size {
          "So rare a gown turns heads."
        } else {
          "Editions of up to {rare_size} turn more heads."
        }
      }
    </p>
    <button
      disabled={@refusal is not none or @is_size_mistyped or @is_price_mistyped}
      data-tip="{money(wand_fee)} for the wand, and {money(design.cost())} for each gown"
    >
      "Announce {@size.with_noun("gown", "gowns")} for {money(@plan.cost())}"
    </button>
  </form>
}
