// A field that finds a person by her name or her rank.
import unicode
import widgets/combobox { Combobox }
import ../rules/city { PersonId, admirers_of }
import ../season

pub view PersonPicker(label: Str, prompt: Str, among: List<PersonId>, on.pick: PersonId) {
  var query = ""
  live matches = among.filter(id => is_match(id, @query))

  <Combobox
    aria-label={label}
    placeholder={prompt}
    text={@query}
    options={@matches}
    mode={:auto_highlight}
    no_options="Nobody by that name"
    popup_class="people"
    on.input={@query = value}
    on.pick={
      @query = ""
      on.pick(value)
    }
  >
    view row(id) { <PersonRow id={id}/> }
  </Combobox>
}

fn is_match(id: PersonId, query: Str) -> Bool {
  person = season.game.society.people[id]
  unicode.lower("{person.name} {person.rank.label}").contains(unicode.lower(query.trim()))
}

view PersonRow(id: PersonId) {
  live admirers = admirers_of(season.game.society.people, id).size

  <span>{season.game.society.people[id].name}</span>
  <small>" {@admirers.with_noun("admirer", "admirers")}"</small>
}
