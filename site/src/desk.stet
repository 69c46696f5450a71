// What the player is working on and looking at. None of it is saved.
import ./rules/city { PersonId }
import ./rules/looks { Look }
import ./season

const first_look = Look { shape: :bell, sheen: :rose }

// The look on the atelier's model.
pub var look = first_look

// The charts follow either that look or every craze at once.
var is_tracing = false
pub live traced: Look? = if @is_tracing { @look } else { none }

pub fn study(chosen: Look) {
  @look = chosen
  @is_tracing = true
}

pub fn show_every_craze() { @is_tracing = false }

// The person whose calling card is open.
pub var visited: PersonId? = none

pub fn visit(person: PersonId?) { @visited = person }

task clear_for_new_city {
  restart on season.seed

  @look = first_look
  @is_tracing = false
  @visited = none
}
