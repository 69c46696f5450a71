// What the player is working on and looking at. None of it is saved.
import ./rules/city { PersonId }
import ./rules/looks { Look }

// The look on the atelier's model.
pub var look = Look { shape: :bell, sheen: :rose }

// The charts follow either that look or every craze at once.
var is_tracing = false
pub live traced: Look? = if @is_tracing { @look } else { none }

pub fn study(chosen: Look) {
  @look = chosen
  @is_tracing = true
}

pub fn show_every_craze() { @is_tracing = false }

// The person whose calling card is open.
pub var visited: PersonId? = none

pub fn visit(person: PersonId?) { @visited = person }
