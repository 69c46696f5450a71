import widgets/dialog
import ../rules/accounts { rent }
import ../rules/commission { craze_size, exclusive_balls, exclusive_buyers }
import ../rules/game { gifts_per_ball, season_length }
import ../rules/letters { Request, term_length }
import ../rules/moves { courier_fee }
import ../rules/rivals { worth_copying }
import ../rules/words { money }

pub view Help(on.close) {
  <dialog.Dialog aria-label="How to play" class="help" on.close={on.close()}>
    // The focus would otherwise go to the button, and scroll the beginning out of sight.
    <h2 tabindex="-1" autofocus>"How to sell thin air"</h2>
    <p>
      "You have {season_length} balls in which to fill your purse. Miss the {money(rent)} rent after any of them, and the house closes."
    </p>
    <dl>
      <Rule title="Design">
        "A look is a shape in a sheen. Recipes unlock finer ones, which grander people will wear, and soaps that last longer."
      </Rule>
      <Rule title="Announce">
        "You pay for a whole edition at once, and can never add to it. You can change its price before any ball."
      </Rule>
      <Rule title="Give">
        "You have {gifts_per_ball} gifts for each ball. People crave what they see on their idols, so give to the most admired. Click anyone to meet her."
      </Rule>
      <Rule title="Sell">
        "Each buyer takes the look that she likes best among those she craves and can afford. In a tie she takes the rarer edition, and then the cheaper."
      </Rule>
      <Rule title="Hope">
        "A gown that bursts before eight is never noticed, and its buyer gets half her money back. No gown lasts until morning."
      </Rule>
      <Rule title="Send another">
        "If a gift bursts, your window offers to send her another the next morning, until the ball opens. The courier costs {money(courier_fee)}, but none of your {gifts_per_ball} gifts. It's the same edition's next gown, even if you've withdrawn it, so there must be one left, and no newer edition of that look on sale or given for tonight."
      </Rule>
      <Rule title="Move on">
        "Whoever sees a look on an inferior drops it. Once {worth_copying} people crave it, Dregs & Daughters may sell copies to anyone."
      </Rule>
      <Rule title="Revive">
        "New gowns push a dropped look out of mind. Then people are nostalgic, and fall for it all the harder."
      </Rule>
    </dl>
    <h3>"Commissions"</h3>
    <p>
      "Patrons write on the first morning of each term of {term_length} balls. You may accept one letter before that night's ball, by paying its bond. Meet its terms by the term's last ball, and you get the bond back with a fee. Otherwise you lose the bond. Someone arrives in a gown only if it lasts, and a gift doesn't make her a buyer."
    </p>
    <dl>
      <Rule title="Exclusive">
        "At {exclusive_balls} balls, at least {exclusive_buyers} of your buyers must arrive in the look. It's lost once anyone below the patron's rank does, whoever made her gown. The fee is {Request.exclusive.bonds_in_fee} times the bond."
      </Rule>
      <Rule title="Craze">
        "After a ball at which a buyer of yours arrives in the look, at least {craze_size} people must crave it. The fee is {Request.craze.bonds_in_fee} times the bond."
      </Rule>
      <Rule title="Entrance">
        "The patron must buy the look from you, and be the only one to arrive in it. The fee is {Request.entrance.bonds_in_fee} times the bond."
      </Rule>
    </dl>
    <button class="primary" on.click={on.close()}>"To the atelier"</button>
  </dialog.Dialog>
}

view Rule(title: Str, children: view()) {
  <dt>{title}</dt>
  <dd>children()</dd>
}
