# Equipment depreciation register

This is an HTTP service for a company's bookkeepers, which keeps its data in Postgres. It spreads the cost of each piece of equipment evenly over the whole months of its life, and divides that expense among the departments that held it.

Bookkeepers enter purchases, improvements, revised lives and disposals, and a department's manager confirms each transfer to it. A controller closes each month for good, and anything that's entered late shows as a catch-up amount in the first open month. Each closed month also has a journal for the general ledger, and a roll-forward by class of equipment.

[NOTES.md](NOTES.md) has the accounting rules, and [AGENTS.md](AGENTS.md) is the guide to the code.

## Running it
Give the program an empty database on Postgres 14 or later in `DATABASE_URL`, and it creates its tables. If that isn't set, the last command below starts a development database. The program listens on 127.0.0.1:8080, unless you set `HOST` or `PORT`.

```sh
stet build
export ADMIN_TOKEN=$(openssl rand -hex 16)
kit/bin/with-database tmp/main &
```

Once it prints `ready 8080`, run this in the same shell. It buys a press, closes January, and then enters an improvement that January missed:

```sh
api() { curl -s "127.0.0.1:8080$2" -H "Authorization: Bearer $1" ${3:+--json "$3"}; echo; }
token() { api $ADMIN_TOKEN /accounts/$1/token '{}' | cut -d'"' -f4; }

api $ADMIN_TOKEN /departments '{"name": "Shop"}'
api $ADMIN_TOKEN /accounts '{"name": "Kim", "role": "bookkeeper"}';  KIM=$(token 2)
api $ADMIN_TOKEN /accounts '{"name": "Cora", "role": "controller"}'; CORA=$(token 3)

api $KIM /assets '{"tag": "P-1", "name": "Press", "purchase":
  {"date": "2026-01-01", "cost": 1300, "scrap_value": 100, "life_months": 12, "department_id": 1}}'
api $CORA /months/2026-01/close '{}'
api $KIM /assets/1/improvements '{"date": "2026-01-20", "amount": 120}'
api $CORA /months/2026-02/close '{}'
```

The last reply is February's report, which has these figures. The improvement, and the expense that January missed, are its catch-up. `closing` is `opening`, plus purchases and improvements, less expense and disposals, from both `current` and `catch_up`.

```json
{
  "opening": 1200.00,
  "current":  {"purchases": 0.00, "improvements": 0.00, "expense": 110.00, "disposals": 0.00, "proceeds": 0.00},
  "catch_up": {"purchases": 0.00, "improvements": 120.00, "expense": 10.00, "disposals": 0.00, "proceeds": 0.00},
  "closing": 1200.00,
  "gain_on_disposals": 0.00,
  "departments": [{"department_id": 1, "expense": 110.00, "catch_up": 10.00}]
}
```

**Check the month of your first close.** It's refused unless a standing purchase is dated in or before that month, but a wrong month which passes this check still can't be taken back. No earlier month can be closed afterward, and every later one has to be closed in turn.

## Routes
Each request but the health check needs a token, in an `Authorization: Bearer` header. `ADMIN_TOKEN` is the first admin's, and an admin hands out the others.

| Route | Who | Takes |
|-|-|-|
| `POST /departments` | admin | `name` |
| `GET /departments` | any role | |
| `POST /accounts`, `GET /accounts` | admin | `name`, `role`, and a manager's `department_id` |
| `POST`, `DELETE /accounts/:id/token` | admin | |
| `POST /classes` | controller | `name`, and `accounts` with the codes `cost`, `accumulated`, `expense`, `clearing` and `gain` |
| `PUT /classes/:id`, to correct it | controller | `name`, and all five `accounts` |
| `GET /classes` | any role | |
| `POST /assets` | bookkeeper | `tag`, `name`, `purchase`, and any `class_id` |
| `PUT /assets/:id` | bookkeeper | `tag`, `name` |
| `PUT /assets/:id/class` | bookkeeper | `class_id` |
| `PUT /assets/:id/purchase`, to correct it | bookkeeper | `date`, `cost`, `scrap_value`, `life_months`, and the same `department_id` |
| `POST /assets/:id/improvements` | bookkeeper | `date`, `amount` |
| `POST /assets/:id/revisions` | bookkeeper | `date`, `life_months`, counted from the purchase |
| `POST /assets/:id/disposal` | bookkeeper | `date`, and any `proceeds` |
| `POST /entries/:id/void` | bookkeeper | |
| `POST /assets/:id/transfers` | bookkeeper | `date`, `department_id` |
| `POST /transfers/:id/cancel` | bookkeeper | |
| `POST /transfers/:id/confirm`, `/reject` | the receiving manager | |
| `GET /assets` | any but admin | `?tag=` |
| `GET /assets/:id`, `/entries`, `/schedule` | any but admin | |
| `GET /transfers` | any but admin | `?status=pending`, `?department_id=` |
| `POST /months/:month/close` | controller | |
| `GET /months`, `GET /months/:month` | bookkeeper, controller | |
| `GET /months/:month/lines`, one for each asset that's owned or has changed | bookkeeper, controller | `?only_late=true`, `?class_id=` |
| `GET /months/:month/journal` | bookkeeper, controller | |
| `GET /rollforward` | bookkeeper, controller | `?from=2026-01&to=2026-12`, which both have to be closed |
| `GET /healthz`, which is 503 while the database is lost | anyone | |

Managers see only the assets that were bought for their department or offered to it. A list has up to 200 `items`, and a `next` to pass as `?after=`. A refusal has an `error` to read, and a conflict also has a `code`.

## Writes and retries
Send an `Idempotency-Key` header with a write, and a retry within a day won't enter it twice. A write gets 400 if it has a query, or a field that its route doesn't take. One that takes no fields accepts no body, or `{}`. There's no dry run.

Other requests go on while a month is closing, but another close gets 409 `close_running`.

Revoking or replacing a token waits only for those of its writes that are being committed at that moment, however slow a close is. Any other write that it has begun gets 401, and saves nothing.

## The general ledger
The journal and the roll-forward keep cost and accumulated depreciation apart, and include catch-up. Classes go by id, after the assets that have no class, where `class_id` and `account` are left out. A change of class lands in the first open month.

A controller can correct a class's name and codes. It keeps its id and its assets, and the journal posts to the new codes from the next close that begins. **Check the codes before a close,** since a closed month's journal keeps those that it was closed with. A correction is no change of class, so it adds no posting and nothing is `reclassified`. Carry a renumbered account's balance over in the ledger itself.

A journal's `postings` each have an `event`, a `class_id`, a `kind` of account, that `account`'s code and an `amount`, which is positive for a debit. Zeros are left out.

| Event | Debits | Credits |
|-|-|-|
| `reclassification` | `cost` | `accumulated` |
| `addition` | `cost` | `clearing` |
| `depreciation` | `expense`, for each `department_id` | `accumulated` |
| `disposal` | `clearing` by the proceeds, and `accumulated` | `cost` and `gain` |

A roll-forward has `classes`, with a row for each that isn't all zero, and a `total`. A row has:

- `cost`: `opening` + `purchases` + `improvements` - `disposals` + `reclassified` = `closing`
- `accumulated`: `opening` + `expense` - `disposals` + `reclassified` = `closing`
- `net_value`: the closing cost less the closing accumulated depreciation

Neither report is paged.

## Limits and speed
Dates run from 1900 to 2199, a life to 1,200 months, and an asset's cost with its improvements to 9,999,999,999.99. An asset may have 1,000 each of improvements, revisions and transfers.

These times were measured in January 2027, on four cores that the server shared with Postgres 15.

| Job | Time |
|-|-|
| Each of the first twelve closes of 100,000 assets in 20 classes | 17 to 23 s |
| The journal of one of those months | 0.12 to 0.25 s |
| The roll-forward of that year | under 0.01 s |
| A close of 20,000 assets, on a fresh database or after a small trial | 2.6 to 3.5 s |
| Confirming 1,000 transfers, four at a time, among 1,000 or among 50,000 | 1.8 s |

A close sums all the closed months, so it slows as they pile up. With 5,000 assets it took about 0.7 s in the first year, and 2 s in the tenth.

## Upgrading
A new build brings the database up to date as it starts. Two kinds of older build need more care:

- If the older build couldn't correct a class, stop its copies before the first correction, since they would show the new codes in old journals. That build won't start on the upgraded database.
- If it had no classes at all, stop its copies before the next close. The database refuses a close of theirs that lacks a line, a date, a class or a class's totals. The first start also takes longer, since it adds up the months that are already closed.

## What's proved
The proofs cover the calculation, and stop at the database. They don't show that the right entries and totals are loaded, that only confirmed transfers are among them, or what's saved and sent. Nor do they rule out a panic, which fails the request and saves nothing.

A *line* is one asset's figures for one month. These hold for any entries that are accepted, whatever the closed months add up to:

- Each improvement, revision and transfer counts once. A month uses the life from the latest revision by its end, and of two on one day, the one entered last.
- Once an asset is bought, its remaining value is never below scrap. It's exactly scrap from the last month of its life, unless it was disposed of.
- Expense to date plus remaining value equals cost plus improvements.
- The catch-up is exactly what the closed months lack in purchases, improvements, expense, disposals and proceeds. Only the first open month has any. A voided purchase leaves no value or expense behind.
- A line's movements explain the change from its opening value to its closing value. The first open month opens at what the closed months add up to, and each later one where the last closed.
- A schedule's open months start with the line that the next close would store, or before any close, with the month of purchase. They skip no month from the purchase on, and end with every improvement counted, and the asset at scrap value or disposed of.
- A line shows the date of a disposal in its month or before, and of no later one.
- Reports leave out blank lines. A line never counts as blank if the asset is owned at the month's end, or if its date of disposal differs from that on the asset's previous line.
- The departments' shares add up to the expense, and their catch-ups to its catch-up.
- A department pays for the days that it held the asset. Its share of a month's own expense is right to within a cent, and is nothing if it held the asset on no day of that month.
- However late a transfer, the catch-up leaves each department paying for the days that it held the asset, give or take a cent for each month in which it shared it. One that held it in no earlier month gets back all that it was charged.

These hold for the general ledger, whatever the lines and the classes' totals are:

- Each line takes its asset's opening balances out of the class that it had, and puts its closing balances in the class that it has now. That class gets all of the line's purchases, improvements, expense and proceeds, and no other class changes. What's reclassified adds up to zero.
- Each event's postings add up to zero, if what's reclassified cancels out and the departments' shares add up to each class's expense. The database checks both at a close.
- A class's `cost` and `accumulated` postings add up to the month's change in those balances. That a posting has the right account code, or the right department, is only tested.
- Each row of a roll-forward adds up, and the total's opening and closing balances are the sums of the listed rows'. That the rows have the right figures, and that none is missing, is only tested.

Some of these rules use the class or the date of disposal on an asset's previous line. Finding those is only tested. Nothing about correcting a class is proved.

## What's checked at run time
[src/schema.stet](src/schema.stet) has the database's own checks. It refuses:

- To update, delete or add to a closed month's rows, which include its classes' codes, or to close any month but the next.
- A line that's under scrap value or doesn't add up.
- A close in which a line doesn't open where the asset closed the month before, or its shares don't add up to its expense and its catch-up.
- A close that leaves out an asset which had value, or after which an asset's cost to date isn't what its purchase and improvements said as the close began.
- A close that leaves out an asset which is owned at the month's end, or a disposal that no line has shown yet.
- A close in which a line lacks the class that its asset had as the close began, a class's totals don't match its lines or explain the balances on them, or what's reclassified doesn't cancel out.
- To delete a class, or give two the same name.
- A transfer that wasn't entered by a manager of the receiving department.
- A purchase for another department than the asset's purchase before it.
- To delete an entry, or change it other than by voiding it once. A transfer can't be voided.

It doesn't work out the expense again. The server checks, whenever it uses an asset's closed totals, that their shares add up to their expense.

## What's only tested
**Figures.** Who gets the odd cents is only tested, and so is the rule that a catch-up moves none of them unless something was late. So are loading and saving, a report's sums, which entries are refused, and which lines are left out as blank or listed as late. Random histories go through the server and seven closes, and are compared with a day-by-day model.

**The general ledger.** The same histories check which postings and rows the two reports have, with their order, codes and amounts. They also check that each class opens where it last closed, and that correcting a class changes no other class, no amount and no closed month's journal.

**Access.** Tests cover who may call each route and what a manager sees. They also end a token in the middle of every kind of write, and expect that to be prompt and the write to save nothing.

**Refusals.** Tests cover the limits, the rules that a month has ended and that a first close has a purchase to report, and that every write refuses a query or an extra field.

**Races and faults.** Tests race writes with each other and with a close, retry them after crashes and lost replies, and take the database away from `/healthz`. They expect that no entry waits for a close, and that each loser gets the right `code`. They try only some of the possible orders and faults.

**Upgrades and growth.** Tests start from the rows of two older builds. Others check that a close costs about the same after a trial as on a fresh database, and that a request about one asset costs about the same however many others there are.

`stet prove --thorough` checks the proofs, and `stet test --thorough --scripts` runs the tests. The two scripts in slow/ take minutes, so run them by hand, each on an empty database:

```sh
DATA=$(mktemp -d) PROGRAM=tmp/main PORT=8081 kit/bin/with-database slow/large_year.py
```
