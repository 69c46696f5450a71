# Reviews

The two bugs below have since been mended, and the owner has settled all six questions. README.md
has the rules as they stand.

## 2027-01-08, second review, at 9f6e0b8

**Two bugs found.** In both, a gesture that's meant for something else changes a price and saves it.
Undo takes that back, but only if she notices before the ball.

Both start from the ticket's opening in the city of seed 1: announce 20 Rose Bells in Suds at £30,
give one each to Lady Delphine Gossamer, Lady Sidonie Puffett and Lady Honoria Wisp, and open the
ball. The window then says that 17 will buy.

### Bug 1: scrolling on a phone changes a price

- **Input.** On a touch screen of 390 × 844, scroll to the window. Put a finger on the Rose Bells'
  price slider, four fifths of the way along and well clear of its knob, and swipe straight up or
  down to scroll on. Then open the ball.
- **Right answer.** The page scrolls and the price stays £30, since she set no price. 17 are sold,
  and the purse is £750, as it is without the swipe.
- **What it did.** The page scrolled, and the price became £165. A swipe of 400 pixels also took the
  slider out of sight. One was sold, and the purse was £525.

Each slider spans over half of the screen's width, on the way to the paper and the chart. Touch was
emulated, and a bare slider in this Chromium jumps in the same way, so other phones may differ.

### Bug 2: a double click on a name in "Give one to…" reprices an edition

- **Input.** In a window of 1440 × 900, announce 20 Azure Tulips at £30, and click their "Give one
  to…". Double-click Lady Eudora Gossamer, on the right-hand end of her name. Then open the ball.
- **Right answer.** She gets an Azure Tulip, and nothing else changes. 17 Rose Bells are sold, and
  the purse is £630, as it is after a single click. The page already ignores the second click when
  Withdraw, Accept or Open the ball is under the list.
- **What it did.** She got the gown, and the Rose Bells, whose slider was hidden under the list, went
  from £30 to £123. The toast told only of the gift. Two were sold, and the purse was £425.

It happens with clicks 0.13 s or 0.3 s apart, and the price depends on where they land. A double tap
on a phone does it too, as does one on Cancel in "Risk ruin?" when a slider is under that button.

### For the owner to decide

The first review's five questions are still open. There's one more:

6. **Should "Give one to…" say why someone isn't offered?** Give Lady Delphine Gossamer a Rose Bell,
   and type her name there again. It says "Nobody by that name", as it does for "Countess", since
   they're too grand for the look. Only a lady's card gives the reason.

### What was tried

On the built page, in Chromium, where the first review didn't look. Only the above went wrong, apart
from a harmless message at the end of this list.

- All 200 cards on 38 mornings in two cities, with 48,879 sightings. Each sighting matched its
  wearer's card, and nobody missed an idol's or an admirer's gown, or craved a look that she had just
  seen on an inferior. Cravings stayed put for those who saw nothing. No gown's number was repeated or
  beyond its edition, and the paper's counts matched the cards.
- Twelve whole seasons with commissions, opened in this build and in the one from before couriers
  (a00c825). The verdicts, the papers and the rows shown in both tables were the same.
- Going Back to a page that the browser had kept while the season went on, and waking a frozen tab.
  Both caught up. So did a second window, while a price was dragged before the last ball.
- Holding Enter or Space on Open the ball, with and without reduced motion. One ball opened.
- Tab, Escape, repeated Enter and clicking away in "Give one to…", and withdrawing an edition while
  its price is mistyped.
- Scrolling both tables to their ends, and sorting them by each figure, late in a season.
- The warning of ruin and the verdict, on screens of 320 × 568, 390 × 844, 844 × 390 and 768 × 1024.
- README.md's gap about boredom, through the rules alone. In four seasons, 3% of those who were
  "off" a look hadn't dropped it, which is too few to mislead.
- Asking for a new season while the season's final ball is shown, and then choosing Play again in the
  verdict. The question stays open, and a yes does nothing, but blames another tab.

## 2027-01-08, at 34a6bc6

**No bug found.**

### For the owner to decide

Each looks deliberate, and each could cost a player something. All are in the city of seed 1.

1. **Should a sold-out edition be able to replace a gift?** In the ticket's case 1, send Lady Honoria
   another and open the ball at £30. Buyers take the last 16, and hers bursts again. She's listed,
   but refused: "That edition has no gowns left." The ticket promises another the next morning, but
   SPEC.md forbids exceeding the number. It also happens whenever a whole edition is given away,
   and nothing warns of it when the gift is made.
2. **Should a newer edition bar a replacement?** After the same first ball, withdraw the Rose Bells
   and announce 20 more. She can't be sent one until those are withdrawn too, with no refund, or
   undone. The atelier doesn't warn of that.
3. **Should the page say when it can't read a save?** Cut the end off the saved text, or put a price
   of £1,000 in it. A new city opens without a word, and the first move replaces the save. The old
   text is kept in the browser as `season.unread`, but the page can't get it back. A save with a
   refused move does get a notice. It takes a damaged save, or one from a later version.
4. **Should the forewoman mind an open exclusive?** Accept Lady Delphine Gossamer's letter, announce
   20 Azure Tulips at £999, give them to the ticket's three ladies, and open the ball. She says "Try
   a lower price". £60 is safe, but £40 loses the commission and its £100 bond. The commission's own
   forecast does warn of it.
5. **Should Undo take back one price at a time?** Change £30 to £50, leave the field, and then change
   it to £80. One Undo goes back to £30. And mistyping a price as "4.5" leaves an Undo that changes
   nothing in the game.

The owner has already ruled on a crash of the browser, on nostalgia and on gifts that stop a
purchase, so they aren't asked again.

### What was tried

On the built page, in Chromium:

- The ticket's seven cases, and a house that's ruined on the night that a gift bursts.
- Eight random seasons, with 129 balls and 83 replacements. Each replacement cost £10 and no gift.
  After each ball, the purse matched the ledger, the sales matched the forecast, and the list of
  burst gifts matched the ladies' cards. Each verdict outlasted a reload.
- Double clicks and double taps on Send her another, Withdraw, Buy and Open the ball, and a held
  Enter on Send her another. Only one move was made. With reduced motion, two taps 0.4 s apart do
  open two balls.
- Odd prices, such as "+45", "£45", "4.5" and thirty digits, and fast typing on a slowed processor.
- Two tabs sending to one lady at once, Undo from the other tab, a reload during a ball, full
  storage, and saves that are cut short or have an impossible move.
- Pointing and tapping on a late season's chart, at a laptop's and a phone's size.
- An edition of 200, and Undo before the last ball, which took 0.2 s.

Through the rules alone:

- In six cities, after 9 and 20 balls, every wave could be named on a chart of a phone's width.
- In four seasons, the dropped looks that were forgotten took a median of 6 balls, and at most 17.
  The proof promises only 20, which is a whole season.
