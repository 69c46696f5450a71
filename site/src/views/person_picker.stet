// A field that finds a person by her name or her rank.
import unicode
import widgets/combobox { Combobox }
import ../rules/city { PersonId, admirers_of }
import ../season

// If she's being picked for a gift, `edition` is what it would come from.
pub view PersonPicker(
  label: Str,
  prompt: Str,
  among: List<PersonId>,
  edition: Int? = none,
  on.pick: PersonId,
) {
  var query = ""
  live matches = among.filter(id => is_match(id, @query))

  <Combobox
    aria-label={label}
    placeholder={prompt}
    text={@query}
    options={@matches}
    mode={:auto_highlight}
    no_options={excuse_for(@query, edition) else "Nobody by that name"}
    popup_class="people"
    on.input={@query = value}
    on.pick={
      @query = ""
      on.pick(value)
    }
  >
    view row(id) { <PersonRow id={id}/> }
  </Combobox>
}

fn is_match(id: PersonId, query: Str) -> Bool {
  person = season.game.society.people[id]
  unicode.lower("{person.name} {person.rank.label}").contains(unicode.lower(query.trim()))
}

// The first in precedence who matches, and why she can't be given a gown from the edition.
fn excuse_for(query: Str, edition: Int?) -> Text? {
  person = try season.game.society.people.first_where(person => is_match(person.id, query))
  why = try season.game.refusal(:give(try edition, person.id))
  "{person.name}. {why.reason}"
}

view PersonRow(id: PersonId) {
  live admirers = admirers_of(season.game.society.people, id).size

  <span>{season.game.society.people[id].name}</span>
  <small>" {@admirers.with_noun("admirer", "admirers")}"</small>
}
