# The House of Bubbles

This is a game for the browser. You run a fashion house that sells soap-bubble gowns to two hundred
social climbers, against two rivals, and you have twenty balls in which to make a fortune. If you
can't pay the rent after one, the house is ruined. People copy their idols, whom they admire, and
drop whatever their inferiors wear. So every sale spreads a look further down society, and brings
closer the day when nobody wants it.

## Starting it

The game is written in Stet, whose pages are experimental, and it has been tried only in Chromium.
You need Stet, and Node 22.15 or later. Run this command in the project's folder, and then open
http://127.0.0.1:8080.

    stet run --watch

## Your first morning

Your city is drawn by chance, but these steps and figures hold in any city. You begin with £600.
Leave the letters at the top of the page unanswered this time.

1. **Look at the atelier,** where a gown is designed from a shape, a sheen and a soap. A shape in a
   sheen is called a *look*. The model already wears the Rose Bell, in Suds, so leave that as it is.
2. **Press "Announce 20 gowns for £120".** Your purse falls to £480, and the edition appears in your
   window, at £30 a gown. Nobody will buy one yet, since nobody has seen it.
3. **Click "Give one to…" in your window, and choose the first name.** Do that three times in all.
   Those are the most admired of the grandest ladies who will wear it. Your window now says "17 of
   20 left".
4. **Press "Open the ball",** and watch it or press "Skip to morning". The paper says "You sold
   nothing." You have paid £60 in rent, so your purse is £420, and there are 19 balls to go.

What comes next depends on your city and your luck, since a gown can burst before the ball, and then
nobody sees it. Those who saw yours on an idol are likely to crave it, and your window says how many
will buy at the price that you set. If a gift burst, your window offers to send her another.

From there, follow the craze down the ranks with your price, and start the next one in time. Buy
recipes to unlock more shapes, sheens and soaps, and revive a look once people have forgotten why
they dropped it. Accept a patron's commission if you think that you can meet its terms. You can click
anyone in the ballroom to see whom she admires, what she craves and what she saw.

## What's proved, and what's only tested

`stet prove` checks the proofs. `stet test` runs the tests, and needs Chromium too.

The proofs cover every move in every game. They show that tastes change only through gowns that are
seen, that buyers choose the look that they like best within their means, that each gown has one
owner, and that no edition exceeds its number. They also cover bursting, forgetting, replacing a
gift, the purse, commissions, Undo and one piece of advice. Exactly what they say is in the rules
below, in the lists that follow "It's proved that".

The proofs have three gaps. They say nothing of a move that stops with an internal error, or of what
the page shows. And they take most figures from the game itself, so the opening £600, the rent, the
costs, the three gifts and how much someone must like a look to take or buy it are only tested.

Everything else is only tested too:

- **The city.** Tests check how it's made, the rest of the opening position, who dances with whom
  and what the rivals choose. They check that the dice are fair, and differ each night.
- **Tastes.** Tests check her liking for her pet shape and sheen, how much each sighting moves her
  and how she breaks a tie. They check that a craze can really come back before the season ends,
  since the proof allows it a whole season, and doesn't say how much more she likes it.
- **Words and forecasts.** Tests check the forecasts, the reason that's given for a refusal, the
  reason that the paper gives for a commission's end, and the names of those who spoil one. They
  check the forewoman's words, the rest of her advice, and that it ignores commissions.
- **Saving.** Tests check saving a season, reading it back and following another tab. They check that
  old saves play out as they did, and that a run of prices is one move.
- **The page.** Tests check what it shows, which move a click or a key makes, the chart's counts and
  which wave is pointed at. They also follow the first morning above, in several cities.

Some tests play whole seasons, and check each purchase, figure, replacement and commission against a
plain model. Others play random sessions in two tabs, and read back the figures and some of both
charts' pixels. They swipe every slider, and double-click and double-tap what covers one, with
emulated touch. Stopping a coasting page was checked only by hand, and the look of the gowns, the
letters and the ball's animation only by eye.

## The rules

These include the choices that were made where SPEC.md is silent.

### Tastes

People start with fixed leanings: a pet shape, a pet sheen and, near the top, a disdain for plain
looks. After that, a taste changes only through gowns that the customer has seen. It's proved that:

- No announcement, price or gift changes any taste. Every ball changes each one by exactly that
  person's own sightings that night, and leaves it alone if she saw nothing.
- Each sighting is of a gown that its wearer owned that night, and that lasted until the ball. It
  has the gown's look and rarity, and says rightly whether the wearer is her idol or her inferior.
- She sees every gown that her idols and her admirers arrive in.
- Whoever sees a look on an inferior drops it, and dislikes it. Seeing it only on her idols never
  makes her like it less, and makes her crave it if it's new to her and fine enough for her rank.
- At a ball where she doesn't see a look, the good or bad impression that it made can only fade.
- She starts with no opinion of a look, forms none without seeing it, and can't crave it till then.

### Forgetting

Forgetting is done by *other* gowns, which crowd a look out of mind, so time alone does nothing.
Those gowns also bring nostalgia for a look that she dropped. That's separate from its impression,
and can start a craving on a night when she didn't see the look. A look that has merely begun to
bore her counts as "off it" on the page, but isn't dropped, and brings no nostalgia.

It's proved that, however often she has dropped a look:

- She forgets it within twenty balls in a row at which she sees other looks, and not that one.
- She then likes it more than if it were new to her, and still does after a ball at which she sees
  it only on her idols.

### Moves, editions and gowns

It's proved that:

- An edition never exceeds the number announced, in any house, counting gifts and burst gowns. No
  move changes that number.
- While anyone has one of a house's gowns of a look for the coming ball, the look is *barred*. That
  house can't announce it in any soap or size, whether its edition ran out or was withdrawn. A
  rival's gowns don't bar it, and the ball lifts the bar.
- At any ball, all of one house's gowns of one look come from one edition.
- Whoever has a gown is its registered owner, no two people have the same one, and no move changes a
  gown's owner.
- A gown lasts for its soap's hours, less its shape's strain, plus a throw of the game's dice that's
  made for it alone. The advertised odds are exactly the share of throws that are enough.
- No gown outlasts its ball. By morning, the only gowns are the rivals' new gifts.
- Any recipe that has a price starts locked, and the rivals never touch your editions.
- Exactly the moves in rulebook.stet are allowed, and each does just what's written there to the
  editions, the gifts and the recipes. A refused move changes nothing.

The atelier says that a barred look can be announced after the ball, except on the last day.

### Shopping

A customer buys at most one gown for a ball, and the highest in rank are served first. In a tie she
takes the rarer edition, and then the cheaper. It's proved that, before every ball:

- Each buyer craves what she buys, can afford it, and pays that morning's price for an edition that
  was on sale.
- Nothing affordable that she likes better is left over, or goes to someone after her in precedence.
- Nobody goes without while there's something that she craves and can afford.
- The shops change no price, withdraw nothing and lose no stock.

### Gifts

You can give up to three gowns for each ball. Someone who dislikes a look refuses it as a gift. One
that she accepts stops her from shopping that day, whoever gave it, and doesn't make her a buyer.

"Give one to…" lists those who can take the gift. If what you type matches only people who can't, it
names the first of them in precedence, with the reason.

### When a gift bursts

On the morning after a ball, your window lists the ladies whose gifts burst. "Send her another",
there or on her card, sends a courier with a replacement. A gown that was bought isn't replaced, and
nor is a rival's gift. It's proved that:

- The list has exactly those whose gift from you burst at the last ball, and who haven't been sent
  another since, in order of precedence. It's empty once the season is over.
- Another can be sent exactly when she's on the list, has no gown and is willing, the purse has £10,
  the edition has a gown left, and you have no other edition of its look on sale or given for tonight.
- Sending one gives her that edition's next gown, as a gift. It costs exactly £10, and never one of
  the day's gifts.
- Whatever else is done before the ball, short of Undo, she has a gown and can't be sent a second.

So you can send one from an edition that you've withdrawn, or when your gifts are gone, and can
replace a replacement that bursts. The offer lapses when the ball opens. Until then, someone who
can't be sent one stays on the list with the reason, as she does if any house gives her an ordinary
gift instead.

### The purse

Each row of the ledger has that day's spending on recipes, editions, couriers and a bond, and what a
commission paid. Its last figure is the whole change in the purse. A refund is rounded down. The
warning of ruin counts on neither a commission's fee nor the return of its bond. It's proved that:

- By day, the purse falls by exactly the price of each recipe, edition, courier or bond, and never
  below £0.
- At a ball, it gains what your buyers and any commission paid. It loses the rent, and half of what
  was paid for each of your gowns that burst. So no ball costs more than the rent.
- The ledger has those same figures. After every ball, its changes and the opening purse add up to
  the purse.

### Commissions

A season is five terms of four balls. On each term's first morning, up to three patrons write, each
about her pet shape in her pet sheen. The writers are the first in precedence, above the Clerks, who
meet all of these conditions:

- She hasn't written before, even in a letter that lapsed.
- The look is fine enough for her rank, nobody craves it, and no earlier letter that morning names it.
- Its bond, plus the price of whichever of its shape and sheen the house lacks, is at most half the
  purse.

The letters are settled before the morning's first move, and lapse when its ball opens. You may
accept one, even without its recipes, by paying its bond. That's £100, plus a quarter of the prices
of the shape and sheen, owned or not. Only Undo takes that back.

Someone *arrives* in a gown only if it lasts until the ball, and a *buyer* bought hers from your
house.

| Letter | Asks for | Fee | Terms |
|-|-|-|-|
| First | An exclusive | 4 × the bond | At three of the term's balls, at least three buyers arrive in the look. It's spoiled once anyone below the patron's rank arrives in the look, whoever made it, even at the ball that would have completed it. |
| Second | A craze | 5 × the bond | After a ball at which a buyer arrives in the look, at least 100 people crave it. A buyer at an earlier ball doesn't count. |
| Third | An entrance | 2 × the bond | The patron arrives in the look as a buyer, at a ball where nobody else arrives in it. Company spoils it for that night only. |

It's proved that:

- Each morning has exactly the letters that these rules call for, and only a ball changes them.
- Only accepting a letter opens a commission, one at a time, and only a ball ends it.
- It's judged at each ball of its term, by who really arrived, and at no other. It ends at the first
  that meets its terms, spoils an exclusive, is the term's last or ruins the house.
- If its terms were met, it's kept, and pays its bond and fee that night. Otherwise it's lost.
  Nothing else is ever paid for one, and no house is ruined on the night that it's paid.
- Commissions change only money. Accepting a letter touches no taste, gown, edition or dice, and a
  ball has the same purchases, bursts and changes of taste whatever the purse and the commissions are.

So a fee comes in time for the rent, a lost commission costs only its bond, and a patron shops and
takes gifts like anyone else.

An open commission stays above the ballroom, with its progress, and with who would buy or spoil it
if the shops opened now and every gown lasted. An exclusive that has too few balls left stays open,
and the page says that it's out of reach. The paper says how a commission ended.

### The forewoman

She doesn't suggest selling or reviving a look that's barred today, or gifts once there are none
left. It's proved that:

- While an exclusive is open, the advice that she picks is never to cheapen, sell or revive its look,
  or simply to sell all that you can.

She gives her next advice instead, and on the last day she adds "but mind your exclusive".

### Saving and Undo

A season is saved in the browser as you play, as a *diary* of its seed and your moves. A crash of the
browser can lose about the last minute of play, balls included. Price changes in a row to one edition
count as one move. It's proved that:

- Playing the diary's moves again always gives the game that you have, even after Undo.
- While a ball is being shown, the diary already has it, and no move is accepted.
- Undo takes back just the diary's last move, and never a ball.
- Opening a diary plays every move before the first that's refused, and none from there on.

If a save has such a refused move, the page says that it had to go back. The save itself is left
alone until you make a move or undo one.

A save that can't be read at all opens a new city, and is left alone until your first move. A notice
says so, and stays until you dismiss it or the save is replaced. It comes back on a reload while that
save is still there.

A season that was saved before there were couriers or commissions plays out as it did.

If another tab plays on while a question is open, a yes to it does nothing.

There's one known oddity: after Play again, a yes to a new season can wrongly blame another tab.

### The page

A mistyped price stays what it was before you began typing. Every slider shows the number that's in
force, and an arrow key changes it by one, within what can be typed. Page Up, Page Down, Home and
End set a slider that has the focus, and don't scroll the page. A slider ends at £200 or 100 gowns,
and stretches only while its number needs more room.

A finger sets a slider by tapping it, or by dragging it sideways. One that first moves up or down,
or that lands to stop a coasting page, changes no number and leaves nothing to save or undo.

The second half of a double click or tap does nothing to whatever the first uncovered. That's a press
on the same spot within half a second, or one that the browser counts as the same double click.

Pointing at a wave on the craze chart, or tapping it, shows which look it is. Where waves overlap,
the one whose line is nearest is named, and drawn boldly. A tapped name stays until the next tap or
ball.

Once the season is over, your window counts no gifts and asks for no edition.

## The code

All of it is in site/src.

- rules/ is the game, with no vars or views. Start at game.stet, which has its state. Its parts in
  rules/game/ have the refusals, the moves, the night of a ball and the forecasts. playthrough.stet
  ties a game to its diary.
- rules/rulebook.stet and rules/small_print.stet spell out the claims. They and the tests' plain
  models say again what the code does on purpose, so don't merge one with what it checks.
- The game's sentences are in rules/ too. news.stet has the paper's, forewoman.stet has her advice,
  commission_words.stet has a commission's, and moves.stet has the reasons for refusing a move.
- draw/ paints the canvases, and views/ has the rest of the page. There, gifts.stet gives a gown and
  courier.stet replaces one. dial.stet takes a typed number, beside slider.stet and its finger.stet.
- season.stet keeps the game, and desk.stet keeps what the player is looking at.
- presses.stet drops the second half of a double click, for the whole page.

The tests share one kit. rules/script.tests plays moves, rules/cases.tests has the people and the
seasons of seed 1, rules/player.tests plays whole seasons sensibly, and helpers.tests works the page.

Since a save's moves are played again on loading, changing a number in rules/ also changes any season
that's under way. One test pins how a saved season ends, to warn of that.

The page uses Stet's look, icons, dialog, toasts, tabs, tooltips, combobox, extra/data_table and
extra/zoomable. It leaves out extra/panes, since the columns have nothing to gain from resizing and
have to stack on a phone, and widgets/shortcuts, since its only keys belong to the ballroom's canvas.
Letters aren't in a dialog, since choosing one takes a look at the ballroom and the atelier.
A wave's name isn't one of the tooltips, which belong to a whole element and don't follow a pointer.
