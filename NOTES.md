# Notes

## Open questions
None.

## Rules that must always hold
1. A closed month's figures never change, and nor do its journal and roll-forward.
2. A late entry or correction lands, whole and once, in the first open month, as a catch-up amount.
3. An asset never depreciates below its scrap value.
4. Expense to date plus remaining value equals cost plus improvements, to the cent.
5. A month opens at the value that the last one closed at, and its movements explain the difference.
6. The departments' shares add up to the expense, to the cent.
7. No transfer moves expense to a department until that department's manager has confirmed it.
8. A token can be revoked or replaced promptly at any moment, and no write is saved with it afterward, even if the request began before.
9. Entries, transfers, changes of class and corrections to a class don't wait for a close, or make it fail.
10. No correction moves an asset's expense to a department that it wasn't bought for and whose manager confirmed no transfer of it.
11. Each month that's closed has a line for every asset that's owned at its end, and for every disposal that no report has shown yet. Months that were closed before lines had `disposed_on` stay as they are.
12. Each event's postings add up to zero, and a class's postings to `cost` and `accumulated` explain the change in its balances, to the cent.
13. Each class opens where it last closed, and the total net value is the month's reported closing value.
14. A correction to a class changes only the class that it names, and a refused one changes nothing.
15. No two classes have the same name.
16. A correction to a class changes no amount in any schedule or report.
17. Every 409 has a `code`, whichever request loses a race.
18. No write is carried out with part of its body or its query ignored, and a refused one changes nothing.

## Other rules
The owner has settled these:

- Depreciation is straight line, by whole months. The month of purchase is charged in full, and the month of disposal isn't charged.
- A manager of the receiving department confirms a transfer. A bookkeeper enters it, and the sending department isn't asked.
- A disposal isn't expense, and isn't charged to a department. What the asset was worth when it left goes off the books, and stays its remaining value.
- A manager keeps sight of an asset that was once bought for their department or offered to it, with all of its entries and its schedule, even if the offer was canceled.
- Tags are compared exactly, so `P-1`, `p-1` and `P-1 ` are three.
- Ids may show gaps. They count up across the company, so a manager can tell how many assets, entries and transfers others have.
- If a purchase's department and date are both wrong, correct the date first. A transfer keeps its own date, so if the purchase is moved earlier afterward, the department that it was bought for pays for the days in between, until another transfer covers them.
- `only_late` lists a line that takes back or changes a disposal which an earlier month showed, even if no money moves. That goes for months that are already closed too.
- An asset's balances are the cost and expense to date on its latest line, or zero while it's disposed of. A disposal from before `disposed_on` counts from the month that showed it, by amount or by date.
- A change of class has no date. It lands in the first open month, where the asset's opening balances move from the old class to the new as `reclassified`. All of that month's movements belong to the new class, catch-up included. Months that were closed before there were classes have none.
- A roll-forward's `disposals` is what left that balance, and is negative when a disposal is taken back. A late correction to an asset that stays disposed of passes through it.
- An old disposal whose amounts were corrected to zero counts as taken back until a line shows its date. Before lines had `disposed_on`, that made the same line as a void.
- A controller may correct a class's name and codes any number of times. That's no change of class, so it adds no posting and nothing is `reclassified`. A name that's been given up is free for any class.
- A closed month's journal keeps the codes that it was closed with, even mistyped ones.
- A first close is final, even if it named the wrong month.

And the rest:

- A month's expense is the value left above scrap, divided by the months left and rounded down. So the odd cents fall in the last months.
- An improvement or a revised life counts from the start of its own month, and leaves earlier months alone. A corrected purchase counts from the month of purchase, and is the only way to change a scrap value.
- Once the life is over, any value above scrap is charged at once. That covers an improvement to a worn-out asset, and a life that's revised to less than the asset's age.
- A month's expense is divided by days held, and the receiver pays from the day of the transfer. Odd cents go to the largest remainders, and in a tie to the earlier holder.
- Of two revisions on one day, the one entered last stands. Of two transfers, it's the one confirmed last.
- An entry's date has to fall between the purchase and the disposal, both included, and may be in the future. A disposal or a corrected purchase that would strand an improvement or a revision is refused until that's voided.
- A confirmed transfer can't be voided: enter a transfer back, with the same date. If a correction leaves one dated after the disposal it has no effect, and if before the purchase it applies from the start.
- A purchase keeps its department. Correcting one, or putting back a voided one, gets 409 `needs_transfer` if it names another department than the asset's latest purchase did. That comes before any refusal of its dates or its scrap value. A wrong department is put right by a transfer dated on the day of purchase, and a new asset needs no confirmation.
- Voiding a purchase takes the whole asset off the books. Putting a purchase back restores it, with its other entries.
- A line has `disposed_on` if the asset was disposed of by that month's end. Whenever that differs from the asset's line before, the asset has a line, even if no money moves. `only_late` lists that line if the date is in an earlier month.
- Lines from before there was `disposed_on` don't have it. A disposal that they showed as an amount isn't shown again, unless it's changed. One for nothing, of an asset with no value, shows in the next close as late.
- Any asset can be put in a class, even if it's disposed of or its purchase is void. That alone gives it no line. An asset can't go back to having no class.
- Class names are compared exactly, as tags are. Filtering lines by a class that doesn't exist gives an empty list.
- Correcting a class that doesn't exist gets 404, even if a field is missing or bad.
- A month can be closed once it has ended in UTC. Pending transfers don't hold it up.
- The first close may name any month that has ended, if a standing purchase is dated in or before it. Otherwise it gets 409 `nothing_to_close`, after any other refusal. All that's dated earlier is that month's catch-up, and earlier months can't be closed afterward. So to bring in old equipment, first close the month before the first one to be reported.
- A close counts the entries, the assets' classes and the classes' codes that stood when it began. Other work goes on meanwhile, and what's entered then lands in the next month.
- A write fails with 401 if its token ends while it runs. A close only finds that out at its end, so until then it counts as running, and afterward the month is still open.
- An account's role never changes. Revoke its token and add another. `ADMIN_TOKEN` is revoked only by changing the setting, which leaves alone any token that was handed out, even for account 1.
- While a close runs, on any copy of the server, another gets 409 `close_running` at once, whichever month it names. A close that ends up refused counts as running for that moment. A request under the running close's own idempotency key waits up to ten seconds for it, and then gets 503.
- A write's query gets 400 straight after any 401 or 403, even under a key that's been used. A `?` with nothing after it isn't a query. A write that takes no fields doesn't look at the content type, and allows white space in and around its `{}`.
- The loser of a race gets the code that it would have got by coming later. A conflict in the database that no route expects has the code `conflict`.
- `/healthz` reuses its answer for a quarter of a second. If the database has gone silent, the 503 takes about five seconds.
