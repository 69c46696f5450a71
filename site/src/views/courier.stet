// The two places that offer to replace a burst gift: a list in the window, and a lady's card.
import ../rules/city { Person, PersonId }
import ../rules/looks { Look }
import ../rules/moves { courier_fee }
import ../rules/words { money }
import ../season
import ./gifts { show_gift_notice }
import ./look_button { LookButton }

// The look of her gift that burst, while it's still to replace.
fn look_owed_to(person: PersonId) -> Look? {
  season.game.register.editions[try season.game.burst_gift_of(person)].design.look
}

pub view BurstGiftList() {
  live let_down = season.game.let_down()

  if not @let_down.is_empty() {
    <div id="burst">
      <h3>"Gifts that burst"</h3>
      <small>"Each costs {money(courier_fee)}, but none of today's gifts."</small>
      <ul>
        for id in @let_down {
          person = season.game.society.people[id]
          look = look_owed_to(id) else continue
          <li>
            <b>{person.name}</b>
            <LookButton look={look}/>
            <SendAnother person={person} look={look} aria-label="Send her another: {person.name}"/>
          </li>
        }
      </ul>
    </div>
  }
}

pub view HerBurstGift(person: Person) {
  look = look_owed_to(person.id) else return

  <div id="amends">
    <small>"Her {look.label()} burst. A courier costs {money(courier_fee)}."</small>
    <SendAnother person={person} look={look}/>
  </div>
}

// The button, with why it can't be pressed.
view SendAnother(person: Person, look: Look, ...button) {
  live refusal = season.game.refusal(:send_another(person.id))

  fn send() {
    show_gift_notice(person, look)
    season.play(:send_another(person.id))
  }

  <button class="small" disabled={@refusal is not none} on.click={send()} ...>
    "Send her another"
  </button>
  if @refusal is some(why) { <small class="excuse">{why.reason}</small> }
}
