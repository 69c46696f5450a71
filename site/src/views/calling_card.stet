// All that's known of one person, including each gown that moved her at the last ball.
import icons { Icon }
import ../desk
import ../rules/ball { group_sightings }
import ../rules/city { Person, Regard, admirers_of }
import ../rules/register { Gown }
import ../season
import ./courier { HerBurstGift }
import ./gifts { GiveHer }
import ./look_button { LookButton }
import ../rules/words { money }

pub view CallingCard(person: Person) {
  live cravings = season.game.society.cravings(person.id)
  live sightings = season.game.society.last_ball.sightings[person.id]

  <section class="panel" id="card" aria-label={person.name}>
    <header>
      <h2>{person.name}</h2>
      <button class="ghost icon small" aria-label="Put her card away" on.click={desk.visit(none)}>
        <Icon name={icons.x}/>
      </button>
    </header>
    <dl class="facts">
      <div><dt>"Rank"</dt><dd>{person.rank.label}</dd></div>
      <div><dt>"Pays up to"</dt><dd>{money(person.means)}</dd></div>
      <div>
        <dt class="admirers">"Admirers"</dt>
        <dd>{admirers_of(season.game.society.people, person.id).size}</dd>
      </div>
    </dl>
    <Gifts person={person}/>
    if not season.is_at_ball { <HerBurstGift person={person}/> }
    <div><h3 class="idols">"She admires"</h3><p>{person.idols.map(name_of).join(", ")}</p></div>
    <div class="cravings">
      <h3>"She craves, best first"</h3>
      if @cravings.is_empty() { <p>"Nothing, just now."</p> }
      for look in @cravings key look.index() { <LookButton look={look}/> }
    </div>
    <div>
      <h3>"At the last ball"</h3>
      <p class="wore">{what_she_wore(person)}</p>
      <ul>
        if @sightings.is_empty() { <li>"She saw no gowns, so her taste is as it was."</li> }
        for at, group in group_sightings(@sightings) key at {
          <li
            class={group.regard.name}
            tabindex="0"
            data-tip={group.wearers.map(name_of).join(", ")}
          >
            "Saw {group.look.label()} on {describe(group.regard, group.wearers.size)}"
          </li>
        }
      </ul>
    </div>
  </section>
}

view Gifts(person: Person) {
  if season.game.register.gowns.get(person.id) is some(gown) {
    <p class="gift">"She has been given {name_gown(gown)}."</p>
  } else {
    for id in season.game.register.window(:house) {
      edition = season.game.register.editions.get(id) else continue
      <GiveHer person={person} edition={id} look={edition.design.look}/>
    }
  }
}

fn describe(regard: Regard, count: Int) -> Text { count.with_noun(regard.name, "{regard.name}s") }

fn name_of(id: Int) -> Text { season.game.society.people[id].name }

fn name_gown(gown: Gown) -> Text {
  edition = season.game.register.editions[gown.edition]
  "{edition.design.look.label()} no. {gown.number} of {edition.size}"
}

fn what_she_wore(person: Person) -> Text {
  outfit = season.game.society.last_ball.outfits[person.id] else return "She had no gown."
  if outfit.has_lasted() { return "She wore {name_gown(outfit.gown)}." }
  "Her {name_gown(outfit.gown)} burst at {outfit.lifetime} o'clock."
}
