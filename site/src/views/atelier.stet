// Where a gown is designed, and its recipes are bought.
import icons { Icon }
import ../desk
import ../draw/bubble { hue_of }
import ../rules/city { grandest_rank_for }
import ../rules/looks { Look, Shape, Sheen }
import ../rules/soap { Design, Recipe, Soap }
import ../season
import ./announcement { Announcement }
import ./model { Model }
import ../rules/words { money }

pub view Atelier() {
  var soap = Soap.suds
  live design = Design { look: desk.look, soap: @soap }
  live missing = @design.recipes().filter(recipe => not season.game.knows(recipe))

  <section class="panel" id="atelier" aria-label="Atelier">
    <div class="fitting">
      <Model look={desk.look}/>
      <h2>{desk.look.label()}</h2>
    </div>
    <fieldset>
      <legend>"Shape"</legend>
      for shape in Shape.all {
        <Choice
          recipe={:shape(shape)}
          design={@design}
          on.pick={desk.study(Look { ..desk.look, shape })}
        />
      }
    </fieldset>
    <fieldset>
      <legend>"Sheen"</legend>
      for sheen in Sheen.all {
        <Choice
          recipe={:sheen(sheen)}
          design={@design}
          on.pick={desk.study(Look { ..desk.look, sheen })}
        />
      }
    </fieldset>
    <fieldset class="soaps">
      <legend>"Soap"</legend>
      for choice in Soap.all {
        <Choice recipe={:soap(choice)} design={@design} on.pick={@soap = choice}/>
      }
    </fieldset>
    <dl class="facts">
      <div><dt>"Fine enough for"</dt><dd>{grandest_rank_for(desk.look).label}</dd></div>
      <div><dt>"Last until the ball"</dt><dd>"{@design.survival_percent()}%"</dd></div>
      <div><dt>"Each costs"</dt><dd>{money(@design.cost())}</dd></div>
    </dl>
    for recipe in @missing key recipe.label() { <RecipeOffer recipe={recipe}/> }
    // It's hidden and not removed, so that trying on a locked look doesn't lose its figures.
    <div hidden={not @missing.is_empty()}><Announcement design={@design}/></div>
  </section>
}

// A recipe that the house lacks can still be tried on the model.
view Choice(recipe: Recipe, design: Design, on.pick) {
  live is_locked = not season.game.knows(recipe)

  <button
    class="choice"
    class.locked={@is_locked}
    aria-pressed={design.recipes().has(recipe)}
    data-tip={if @is_locked { "The recipe costs {money(recipe.price())}" } else { none }}
    on.click={on.pick()}
  >
    if @is_locked { <Icon name={icons.lock}/> }
    if recipe is :sheen(sheen) {
      <span style.color="hsl({hue_of(sheen)} 95% 78%)">{sheen.label}</span>
    } else {
      {recipe.label()}
    }
  </button>
}

view RecipeOffer(recipe: Recipe) {
  <button
    disabled={season.game.refusal(:learn(recipe)) is not none}
    on.click={season.play(:learn(recipe))}
  >
    <Icon name={icons.flask_round}/>
    "Buy the {recipe.label()} recipe for {money(recipe.price())}"
  </button>
}
