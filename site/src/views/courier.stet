// The button that replaces a burst gift, with why it can't be pressed.
import ../rules/city { Person }
import ../rules/looks { Look }
import ../season
import ./gifts { show_gift_notice }

pub view SendAnother(person: Person, look: Look, ...button) {
  live refusal = season.game.refusal(:send_another(person.id))

  fn send() {
    show_gift_notice(person, look)
    season.play(:send_another(person.id))
  }

  <button class="small" disabled={@refusal is not none} on.click={send()} ...>
    "Send her another"
  </button>
  if @refusal is some(why) { <small class="excuse">{why.reason}</small> }
}
