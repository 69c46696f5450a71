// The two ways to give a gown: a field in the window, and a button on a lady's card.
import icons { Icon }
import widgets/toasts
import ../rules/city { Person, PersonId }
import ../rules/looks { Look }
import ../season
import ./person_picker { PersonPicker }

pub fn show_gift_notice(person: Person, look: Look) {
  toasts.show("{person.name} will wear your {look.label()} tonight.", duration: 3s)
}

pub view GiveOneTo(edition: Int, look: Look) {
  fn give_to(muse: PersonId) {
    show_gift_notice(season.game.society.people[muse], look)
    season.play(:give(edition, muse))
  }

  <PersonPicker
    label="Give away one {look.label()}"
    prompt="Give one to…"
    among={season.game.society.muses_for(look)}
    objection={id => season.game.refusal(:give(edition, id))}
    on.pick={give_to(value)}
  />
}

// This brings no notice, since her card then says what she has been given.
pub view GiveHer(person: Person, edition: Int, look: Look) {
  live refusal = season.game.refusal(:give(edition, person.id))

  <div class="offer-gift">
    <button
      class="small"
      disabled={@refusal is not none}
      on.click={season.play(:give(edition, person.id))}
    >
      <Icon name={icons.gift}/>"Give her the {look.label()}"
    </button>
    if @refusal is some(why) { <small>{why.reason}</small> }
  </div>
}
