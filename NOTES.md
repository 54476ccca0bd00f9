# Notes

## Open questions
None.

## Rules that must always hold

### Value
1. An asset never depreciates below its scrap value.
2. Expense to date plus remaining value equals cost plus improvements, to the cent.

### Departments
3. The departments' shares add up to the expense, to the cent.
4. No transfer or correction moves an asset's expense to a department that it wasn't bought for, until that department's manager has confirmed a transfer of it.

### Closed months
5. A closed month's figures never change, and nor do its journal and roll-forward.
6. A late entry or correction lands, whole and once, in the first open month, as a catch-up amount.
7. Each month, and each class within it, opens where it last closed, and its movements explain the difference. The classes' total net value is the month's closing value.
8. A close gives a line to every asset that's owned at the month's end, and to every disposal that no report has shown yet.

### The general ledger
9. Each event's postings add up to zero, and a class's postings to `cost` and `accumulated` explain the change in its balances, to the cent.
10. No two classes have the same name.

### Requests
11. A write does all that it asks and no more, or it's refused and changes nothing. No part of its body or its query is ignored, and a correction to a class changes no other class, and no amount in any schedule or report.
12. Entries, transfers, changes of class and corrections to a class don't wait for a close, or make it fail.
13. A token can be revoked or replaced promptly at any moment, and no write is saved with it afterward, even if the request began before.
14. Every 409 has a `code`, whichever request loses a race.

## Other rules

### Depreciation
- The month of purchase is charged in full, and the month of disposal isn't charged.
- A month's expense is the value left above scrap, divided by the months left and rounded down. So the odd cents fall in the last months.
- An improvement or a revised life counts from the start of its own month, and leaves earlier months alone. A corrected purchase counts from the month of purchase, and is the only way to change a scrap value.
- Once the life is over, any value above scrap is charged at once. That covers an improvement to a worn-out asset, and a life that's revised to less than the asset's age.
- A disposal isn't expense, and isn't charged to a department. What the asset was worth when it left goes off the books, and stays its remaining value.

### Assets and their entries
- Tags and the names of classes are compared exactly, so `P-1`, `p-1` and `P-1 ` are three.
- An entry's date has to fall between the purchase and the disposal, both included, and may be in the future. A disposal or a corrected purchase that would strand an improvement or a revision is refused until that's voided.
- Voiding a purchase takes the whole asset off the books. Putting a purchase back restores it, with its other entries.

### Departments and transfers
- A month's expense is divided by days held, and the receiver pays from the day of the transfer. Odd cents go to the largest remainders, and in a tie to the earlier holder.
- The sending department isn't asked about a transfer. Of two transfers on one day, the one confirmed last stands.
- A confirmed transfer can't be voided: enter a transfer back, with the same date. If a correction leaves one dated after the disposal it has no effect, and if before the purchase it applies from the start.
- Correcting a purchase, or putting back a voided one, gets 409 `needs_transfer` if it names another department than the asset's latest purchase did. That comes before any refusal of its dates or its scrap value.
- A wrong department is put right by a transfer dated on the day of purchase. If the date is wrong too, correct that first. A transfer keeps its own date, so if the purchase is moved earlier afterward, the department that it was bought for pays for the days in between, until another transfer covers them.

### Closing a month
- A month can be closed once it has ended in UTC, even if transfers are pending.
- A first close with no purchase to report gets 409 `nothing_to_close`, after any other refusal. All that's dated before the first month is its catch-up, so to bring in old equipment, first close the month before the first one to be reported.
- A close counts the entries, the assets' classes and the classes' codes that stood when it began. What's entered while it runs lands in the next month.
- `close_running` comes at once, from any copy of the server, whichever month the second close names. A close counts as running until it's answered, even if it ends up refused. It only finds out at its end that its token has ended, and the month then stays open.
- A close's idempotency key is kept apart from those of other writes. A close under the running close's own key waits up to ten seconds for it, and then gets 503. Any other write under that key, such as a correction of a class, goes ahead.

### A month's lines
- A line has `disposed_on` if the asset was disposed of by that month's end. Whenever that differs from the asset's line before, the asset has a line, even if no money moves.
- `only_late` lists a line that has a catch-up, of its own or in a department's share. Even if no money moves, it also lists one whose disposal is dated in an earlier month, or that takes back or changes a disposal which an earlier month showed.
- Filtering by a class that doesn't exist gives an empty list.

### Classes and the general ledger
- An asset's balances are the cost and expense to date on its latest line, or zero while it's disposed of.
- A change of class has no date. In the month where it lands, the asset's opening balances move from the old class to the new as `reclassified`. All of that month's movements belong to the new class, catch-up included.
- Any asset can be put in a class, even if it's disposed of or its purchase is void. That alone gives it no line. An asset can't go back to having no class.
- A roll-forward's `disposals` is what left that balance, and is negative when a disposal is taken back. A late correction to an asset that stays disposed of passes through it.
- A class may be corrected any number of times, and a name that's been given up is free for any class. Correcting one that doesn't exist gets 404, even if a field is missing or bad.

### Months that older builds closed
- Those from before there were classes have none.
- Lines from before there was `disposed_on` don't have it. On those, an asset counts as disposed of while its disposals or its proceeds to date aren't zero, and that disposal isn't shown again unless it's changed. Any other disposal, such as one for nothing or one whose amounts were corrected to zero, shows as late in the next close, and leaves the balances then.

### Accounts and access
- An account's role never changes. Revoke its token and add another account.
- `ADMIN_TOKEN` is revoked only by changing the setting, which leaves alone any token that was handed out, even for account 1.
- A manager keeps sight of an asset, with all of its entries and its schedule, even if the offer of it was canceled.
- Ids count up across the company, so a manager can tell from their gaps how many assets, entries and transfers others have.

### Requests
- A write's query gets 400 straight after any 401 or 403, even under a key that's been used. A `?` with nothing after it isn't a query.
- A write that takes no fields doesn't look at the content type, and allows white space in and around its `{}`.
- The loser of a race gets the code that it would have got by coming later. A conflict in the database that no route expects has the code `conflict`.
- `/healthz` reuses its answer for a quarter of a second. If the database has gone silent, the 503 takes about five seconds.
