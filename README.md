# The House of Bubbles

A game for the browser. You run a fashion house that sells soap-bubble gowns to two hundred social
climbers, against two rivals, and have twenty balls in which to make a fortune. Every sale spreads
a look further down society, and brings closer the day when nobody wants it.

It's written in Stet, whose pages are experimental. It has been tried only in Chromium.

    stet run --watch    # serves it at http://127.0.0.1:8080
    stet test           # needs Node 22.15 or later, and Chromium
    stet prove

## How to play

1. **Design** a gown in the atelier, from a shape, a sheen and a soap. Recipes unlock more of each.
2. **Announce** an edition, and set its price.
3. **Give** up to three gowns to people who have many admirers. Click anyone in the ballroom to see
   whom she admires, what she craves and what she saw.
4. **Open the ball.** Those who saw your gown on an idol will shop for it next time, and those who
   saw it on an inferior will drop it.
5. Follow the craze down the ranks with your price, start the next one in time, and revive a look
   once people have forgotten why they dropped it.
6. **Send another** when a gift bursts, on the morning after.
7. **Accept a commission** when patrons write, if you think that you can meet its terms.

Point at a wave on the craze chart, or tap it, to see which look it is. Where waves overlap, the one
whose line is nearest is named, and drawn boldly. A tapped name stays until the next tap or ball.

The season is saved in the browser as you play, but a crash of the browser can lose about the last
minute of play, balls included. Anything since the last ball can be undone. If another tab plays on
while a question is open, a yes to it does nothing.

There's one known oddity: a yes to a new season can wrongly blame another tab, and do nothing, if
you chose Play again while the question was open.

A save that has a refused move opens as it stood just before the first such move, and the page says
that it had to go back. The save itself is left alone until you make a move or undo one.

A save that can't be read at all opens a new city, and is left alone until your first move. A notice
says so, and stays until you dismiss it or the save is replaced. It comes back on a reload while that
save is still there.

A mistyped price stays what it was before you began typing. Every slider shows the number that's in
force, and an arrow key changes it by one, within what can be typed. A slider ends at £200 or 100
gowns, and stretches only while its number needs more room.

A finger sets a slider by tapping it, or by dragging it sideways. One that first moves up or down,
or that lands to stop a coasting page, changes no number and leaves nothing to save or undo. Page
Up, Page Down, Home and End set a slider that has the focus, and don't scroll the page.

The second half of a double click or tap does nothing to whatever the first uncovered. That's a press
on the same spot within half a second, or one that the browser counts as the same double click.

"Give one to…" lists those who can take the gift. If what you type matches only people who can't, it
names the first of them in precedence, with the reason.

## When a gift bursts

On the morning after a ball, your window lists everyone whose gift from you burst, in order of
precedence. "Send her another", there or on her card, gives her the next numbered gown of the same
edition for tonight, even if you've withdrawn it. The courier costs £10, which counts in the day's
spending. It uses none of your three gifts, and you can send it when they're gone.

Otherwise it's a gift like any other. She must be willing to take it and have no gown yet, it stops
her shopping, it doesn't make her a buyer, and if it bursts you can send another the next morning.
She leaves the list once it's sent, and the offer lapses when the ball opens. A gown that was bought
isn't replaced, and nor is a rival's gift.

Two older rules come first, so she stays on the list, with the reason, but can't be sent one:

- **If the edition has no gowns left,** since an edition never exceeds the number announced.
- **If you have another edition of that look** on sale, or someone has a gown from it for tonight,
  since all of your gowns of one look at a ball come from one edition.

Once the season is over, your window offers no replacements, counts no gifts and asks for no edition.

## Commissions

A season is five terms of four balls. On each term's first morning, up to three patrons write, each
about her pet shape in her pet sheen. You may accept one letter, even without its recipes, by paying
its bond: £100, plus a quarter of the prices of the shape and sheen, owned or not. Only Undo takes
that back. The letters are settled before the morning's first move, and lapse when its ball opens.

Someone *arrives* in a gown only if it lasts until the ball. A *buyer* bought hers from your house,
so a gift doesn't make her one.

| Letter | Asks for | Fee | Terms |
|-|-|-|-|
| First | An exclusive | 4 × the bond | At three of the term's balls, at least three buyers arrive in the look. It's lost once anyone below the patron's rank arrives in the look, whoever made it, even at the ball that would have completed it. |
| Second | A craze | 5 × the bond | After a ball at which a buyer arrives in the look, at least 100 people crave it. |
| Third | An entrance | 2 × the bond | The patron arrives in the look as a buyer, at a ball where nobody else arrives in it. |

A commission is kept at the first ball that meets its terms, and pays back the bond, with the fee,
in time for that night's rent. One that's still open after the term's fourth ball, or at ruin, is
lost, which costs only the bond. A patron shops, takes gifts and changes her taste like anyone else.

The writers are the first in precedence, above the Clerks, who meet all of these:

- She hasn't written before.
- The look is fine enough for her rank, nobody craves it, and no earlier letter that morning names it.
- Its bond, plus the price of whichever of its shape and sheen the house lacks, is at most half the
  purse.

An open commission stays above the ballroom, with its progress, and with who would buy or spoil it
if the shops opened now and every gown lasted. The paper says how it ended. Each row of the ledger
has that day's spending on recipes, editions, couriers and a bond, and what a commission paid. Its
last figure is the whole change in the purse.

While an exclusive is open, the forewoman doesn't suggest lowering the price of its look, selling it
or reviving it, and gives her next advice instead. On the last day she adds "but mind your exclusive".

## The rules, and what's proved

The proofs cover every move in every game, with three gaps. They say nothing of a move that stops
with an internal error, or of what the page shows. And they take most figures from the game itself,
so the opening £600, the rent, the costs, the three gifts and how much someone must like a look to
take or buy it are only tested.

**A taste changes only through gowns that the customer has seen.** It's proved that:

- No announcement, price or gift changes any taste. Every ball changes each one by exactly
  that person's own sightings that night, and leaves it alone if she saw nothing.
- Each sighting is of a gown that its wearer owned that night, and that lasted until the ball. It
  has the gown's look and rarity, and says rightly whether the wearer is her idol or her inferior.
- She sees every gown that her idols and her admirers arrive in.
- Whoever sees a look on an inferior drops it, and dislikes it. Seeing it only on her idols never
  makes her like it less, and makes her crave it if it's new to her and fine enough for her rank.
- At a ball where she doesn't see a look, the good or bad impression that it made can only fade.
  Nostalgia is separate, and can make her like it more.
- She starts with no opinion of a look, forms none without seeing it, and can't crave it till then.

How the city is made, who dances with whom, her liking for her pet shape and sheen, and how much
each sighting moves her are only tested.

**Forgotten looks become valuable again.** It's proved that, however often she has dropped a look:

- She forgets it within twenty balls in a row at which she sees other looks, and not that one.
- She then likes it more than if it were new to her, and still does after a ball at which she sees
  it only on her idols.

Twenty balls is a whole season, and the proof doesn't say how much more she likes it. So it's only
tested that a craze can really come back before the season ends. A look that has merely begun to
bore her counts as "off it" on the page, but isn't dropped, and brings no nostalgia.

**Only gowns that survive get noticed.** It's proved that a gown lasts for its soap's hours, less
its shape's strain, plus a throw of the game's dice that's made for it alone. The advertised odds
are exactly the share of throws that are enough. No gown outlasts its ball: by morning, the only
gowns are the rivals' new gifts. That the dice are fair, and differ each night, is only tested.

**Buyers choose the look that they like best within their means.** It's proved that before every
ball, each buyer craves what she buys, can afford it, and pays that morning's price for an edition
that was on sale. Nothing affordable that she likes better is left over, or goes to someone after
her in precedence, and nobody goes without while there's something that she craves and can afford.
The shops change no price, withdraw nothing and lose no stock. How she breaks a tie is only tested.

**Each gown has one owner.** It's proved that whoever has a gown is its registered owner, that no
two people have the same one, and that no move changes a gown's owner.

**An edition never exceeds the number announced.** That's proved for every house, counting gifts
and burst gowns, and so is that no move changes the number.

**An edition can't be repeated for the same ball.** While anyone has one of a house's gowns of a
look for the coming ball, that house can't announce the look in any soap or size, whether its
edition ran out or was withdrawn. A rival's gowns don't bar it, and the ball lifts the bar. That's
proved, and so is that at any ball, all of one house's gowns of one look come from one edition.

**A move does just what it says.** It's proved exactly which moves are allowed, what each does to
the editions, the gifts and the recipes, and that a refused one changes nothing. Any recipe that
has a price starts locked. The rivals never touch the player's editions. The reason that's given
for a refusal is only tested, and so is which move a click or a key makes.

**A burst gift is replaced once at most, and only on the morning after.** It's proved that:

- The list has exactly those whose gift from you burst at the last ball, and who haven't been sent
  another since, in order of precedence. It's empty once the season is over.
- Another can be sent exactly when she's on the list, has no gown and is willing, the purse has £10,
  the edition has a gown left, and you have no other edition of its look on sale or given for tonight.
- Sending one gives her that edition's next gown, as a gift. It costs exactly £10, and never one of
  the day's gifts.
- Whatever else is done before the ball, short of Undo, she has a gown and can't be sent a second.

That a season saved before there were couriers plays out as it did is only tested.

**The purse is exact.** It's proved that:

- By day, it falls by exactly the price of each recipe, edition, courier or bond, and never below £0.
- At a ball, it gains what your buyers and any commission paid. It loses the rent, and half of what
  was paid for each of your gowns that burst. So no ball costs more than the rent.
- The ledger has those same figures. After every ball, its changes and the opening purse add up to
  the purse.

**A commission pays once at most, and exactly when its terms were met.** It's proved that:

- Each morning has exactly the letters that the rules above call for, and only a ball changes them.
- Only accepting a letter opens a commission, one at a time, and only a ball ends it.
- It's judged at each ball of its term, by who really arrived, and at no other. It ends at the first
  that meets its terms, spoils an exclusive, is the term's last or ruins the house.
- If its terms were met, it's kept, and pays its bond and fee that night. Otherwise it's lost.
  Nothing else is ever paid for one, and no house is ruined on the night that it's paid.

The reason that the paper gives, and the names of those who spoil a commission, are only tested.

**Commissions change only money.** It's proved that accepting a letter touches no taste, gown,
edition or dice, and that a ball has the same purchases, bursts and changes of taste whatever the
purse and the commissions are. That a season saved before there were commissions plays out as it did
is only tested.

**The forewoman minds an exclusive.** It's proved that while one is open, the advice that she picks
is never to cheapen, sell or revive its look, or simply to sell all that you can. The words for each
piece of advice are only tested, and so is that the rest of her advice ignores commissions.

**The game agrees with its diary,** which is the list of your moves that gets saved. It's proved that:

- Playing the diary's moves again always gives the game that you have, even after Undo.
- While a ball is being shown, the diary already has it, and no move is accepted.
- Undo takes back just the diary's last move, and never a ball.
- Opening a diary plays every move before the first that's refused, and none from there on.

Price changes in a row to one edition count as one move, so one Undo takes them all back. That's only
tested, and so are saving the diary, reading it back and following another tab.

Everything else is only tested: the rest of the opening position, the forecasts, other advice, the
chart's counts, which wave is pointed at, the rivals' choices, and what the page shows. Tests play
whole seasons and check each purchase, figure, replacement and commission against a plain model. Page
tests play random sessions in two tabs, and read back the figures and some of both charts' pixels.
They also swipe every slider, and double-click and double-tap what covers one, with emulated touch.
Stopping a coasting page was checked only by hand, and the look of the gowns, the letters and the
ball's animation only by eye.

## Where the brief was silent

- Looks are forgotten, yet tastes change only through gowns that are seen. So forgetting is done by
  *other* gowns, which crowd a look out of mind. Time alone does nothing.
- Nostalgia comes from those gowns too, and is how a forgotten look regains its value. It can start
  a craving on a night when she didn't see the look.
- People start with fixed leanings: a pet shape, a pet sheen and, near the top, a disdain for plain
  looks. No leaning is strong enough to make someone buy a look that she has never seen.
- A customer buys at most one gown for a ball, and only a look that she craves. The highest in rank
  are served first. In a tie she takes the rarer edition, and then the cheaper.
- A gift is refused by someone who dislikes its look, and one that she accepts stops her from
  shopping that day, whoever gave it.
- The forewoman doesn't suggest selling or reviving a look that's barred today, or gifts once there
  are none left.
- The atelier says that a barred look can be announced after the ball, except on the last day.
- No gown outlasts its ball. One that was bought and bursts beforehand is half refunded, rounded
  down, and isn't replaced.
- Someone whose gift burst stays on the list if she's given an ordinary gift instead, by any house.
- A craze needs its buyer and its hundred on the same night. A buyer at an earlier ball doesn't count.
- Company at a ball spoils an entrance for that night only. An exclusive that has too few balls left
  stays open until its term ends, and the page says that it's out of reach.
- A patron whose letter lapsed has still written, and doesn't write again.
- The warning of ruin counts on neither a commission's fee nor the return of its bond.

## The code

All of it is in site/src.

- rules/ is the game, with no vars or views. Start at game.stet. rulebook.stet and small_print.stet
  spell out its claims, and playthrough.stet ties a game to its diary.
- draw/ paints the canvases, and views/ has the rest of the page.
- season.stet keeps the game, and desk.stet what the player is looking at.
- presses.stet drops the second half of a double click, for the whole page.

A save is a seed and a list of moves, which are played again on loading. So changing a number in
rules/ also changes any season that's under way. One test pins how a saved season ends, to
warn of that.

The page uses Stet's look, icons, dialog, toasts, tabs, tooltips, combobox, extra/data_table and
extra/zoomable. It leaves out extra/panes, since the columns have nothing to gain from resizing and
have to stack on a phone, and widgets/shortcuts, since its only keys belong to the ballroom's canvas.
Letters aren't in a dialog, since choosing one takes a look at the ballroom and the atelier.
A wave's name isn't one of the tooltips, which belong to a whole element and don't follow a pointer.
