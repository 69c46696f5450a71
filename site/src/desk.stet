// What the player is working on and looking at. None of it is saved.
import ./rules/looks { Look }

// The look on the atelier's model.
pub var look = Look { shape: :bell, sheen: :rose }

pub fn study(chosen: Look) { @look = chosen }
