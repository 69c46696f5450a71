// A field that finds a person by her name or her rank.
import unicode
import widgets/combobox { Combobox }
import ../rules/city { PersonId, admirers_of }
import ../rules/moves { Refusal }
import ../season

// It offers those of `among` who have no objection. If what's typed matches only people who have
// one, it names the first of them in precedence, with her reason.
pub view PersonPicker(
  label: Str,
  prompt: Str,
  among: List<PersonId>,
  objection: fn(PersonId) -> Refusal?,
  on.pick: PersonId,
) {
  var query = ""
  live choices = among.filter(id => objection(id) is none)
  live matches = @choices.filter(id => is_match(id, @query))

  fn excuse() -> Text? {
    person = try season.game.society.people.first_where(person => is_match(person.id, @query))
    why = try objection(person.id)
    "{person.name}. {why.reason}"
  }

  <Combobox
    aria-label={label}
    placeholder={prompt}
    text={@query}
    options={@matches}
    mode={:auto_highlight}
    no_options={excuse() else "Nobody by that name"}
    popup_class="people"
    on.input={@query = value}
    on.pick={
      @query = ""
      on.pick(value)
    }
  >
    view row(id) { <PersonRow id={id}/> }
  </Combobox>
}

fn is_match(id: PersonId, query: Str) -> Bool {
  person = season.game.society.people[id]
  unicode.lower("{person.name} {person.rank.label}").contains(unicode.lower(query.trim()))
}

view PersonRow(id: PersonId) {
  live admirers = admirers_of(season.game.society.people, id).size

  <span>{season.game.society.people[id].name}</span>
  <small>" {@admirers.with_noun("admirer", "admirers")}"</small>
}
