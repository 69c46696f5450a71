# Reviews

## 2027-01-08, at 34a6bc6

**No bug found.**

### For the owner to decide

Each looks deliberate, and each could cost a player something. All are in the city of seed 1.

1. **Should a sold-out edition be able to replace a gift?** In the ticket's case 1, send Lady Honoria
   another and open the ball at £30. Buyers take the last 16, and hers bursts again. She's listed,
   but refused: "That edition has no gowns left." The ticket promises another the next morning, but
   SPEC.md forbids exceeding the number. It also happens whenever a whole edition is given away,
   and nothing warns of it when the gift is made.
2. **Should a newer edition bar a replacement?** After the same first ball, withdraw the Rose Bells
   and announce 20 more. She can't be sent one until those are withdrawn too, with no refund, or
   undone. The atelier doesn't warn of that.
3. **Should the page say when it can't read a save?** Cut the end off the saved text, or put a price
   of £1,000 in it. A new city opens without a word, and the first move replaces the save. The old
   text is kept in the browser as `season.unread`, but the page can't get it back. A save with a
   refused move does get a notice. It takes a damaged save, or one from a later version.
4. **Should the forewoman mind an open exclusive?** Accept Lady Delphine Gossamer's letter, announce
   20 Azure Tulips at £999, give them to the ticket's three ladies, and open the ball. She says "Try
   a lower price". £60 is safe, but £40 loses the commission and its £100 bond. The commission's own
   forecast does warn of it.
5. **Should Undo take back one price at a time?** Change £30 to £50, leave the field, and then change
   it to £80. One Undo goes back to £30. And mistyping a price as "4.5" leaves an Undo that changes
   nothing in the game.

The owner has already ruled on a crash of the browser, on nostalgia and on gifts that stop a
purchase, so they aren't asked again.

### What was tried

On the built page, in Chromium:

- The ticket's seven cases, and a house that's ruined on the night that a gift bursts.
- Eight random seasons, with 129 balls and 83 replacements. Each replacement cost £10 and no gift.
  After each ball, the purse matched the ledger, the sales matched the forecast, and the list of
  burst gifts matched the ladies' cards. Each verdict outlasted a reload.
- Double clicks and double taps on Send her another, Withdraw, Buy and Open the ball, and a held
  Enter on Send her another. Only one move was made. With reduced motion, two taps 0.4 s apart do
  open two balls.
- Odd prices, such as "+45", "£45", "4.5" and thirty digits, and fast typing on a slowed processor.
- Two tabs sending to one lady at once, Undo from the other tab, a reload during a ball, full
  storage, and saves that are cut short or have an impossible move.
- Pointing and tapping on a late season's chart, at a laptop's and a phone's size.
- An edition of 200, and Undo before the last ball, which took 0.2 s.

Through the rules alone:

- In six cities, after 9 and 20 balls, every wave could be named on a chart of a phone's width.
- In four seasons, the dropped looks that were forgotten took a median of 6 balls, and at most 17.
  The proof promises only 20, which is a whole season.
