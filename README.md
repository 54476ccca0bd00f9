# Equipment depreciation register

An HTTP service on Postgres that spreads the cost of equipment over months, by the straight-line method, and over the departments that held it. A controller closes each month for good, and anything entered late shows as a catch-up amount in the first open month. Each closed month has a journal for the general ledger, and a roll-forward by class of equipment. [NOTES.md](NOTES.md) has the accounting rules.

## Running it
`stet build` writes the program to tmp/main. Give it an empty database on Postgres 14 or later, and it creates its tables. It listens on 127.0.0.1:8080, unless you set `HOST` or `PORT`.

```sh
export ADMIN_TOKEN=$(openssl rand -hex 16)
kit/bin/with-database tmp/main &   # uses DATABASE_URL if it's set, or else starts a development database
```

Once it's listening, this buys a press, closes January, and then enters an improvement that January missed:

```sh
api() { curl -s "127.0.0.1:8080$2" -H "Authorization: Bearer $1" ${3:+--json "$3"}; echo; }
token() { api $ADMIN_TOKEN /accounts/$1/token '{}' | cut -d'"' -f4; }

api $ADMIN_TOKEN /departments '{"name": "Shop"}'
api $ADMIN_TOKEN /accounts '{"name": "Kim", "role": "bookkeeper"}';  KIM=$(token 2)
api $ADMIN_TOKEN /accounts '{"name": "Cora", "role": "controller"}'; CORA=$(token 3)

api $KIM /assets '{"tag": "P-1", "name": "Press", "purchase":
  {"date": "2026-01-01", "cost": 1300, "scrap_value": 100, "life_months": 12, "department_id": 1}}'
api $CORA /months/2026-01/close '{}'
api $KIM /assets/1/improvements '{"date": "2026-01-20", "amount": 120}'
api $CORA /months/2026-02/close '{}'
```

February's report has these figures. `closing` is `opening`, plus purchases and improvements, less expense and disposals, from both `current` and `catch_up`.

```json
{
  "opening": 1200.00,
  "current":  {"purchases": 0.00, "improvements": 0.00, "expense": 110.00, "disposals": 0.00, "proceeds": 0.00},
  "catch_up": {"purchases": 0.00, "improvements": 120.00, "expense": 10.00, "disposals": 0.00, "proceeds": 0.00},
  "closing": 1200.00,
  "gain_on_disposals": 0.00,
  "departments": [{"department_id": 1, "expense": 110.00, "catch_up": 10.00}]
}
```

**Check the month of your first close.** It's refused unless a standing purchase is dated in or before that month, but a wrong month which passes this check still can't be taken back. No earlier month can be closed afterward, and every later one has to be closed in turn.

## Routes
| Route | Who | Takes |
|-|-|-|
| `POST /departments` | admin | `name` |
| `GET /departments` | any role | |
| `POST /accounts`, `GET /accounts` | admin | `name`, `role`, and a manager's `department_id` |
| `POST`, `DELETE /accounts/:id/token` | admin | |
| `POST /classes` | controller | `name`, and `accounts` with the codes `cost`, `accumulated`, `expense`, `clearing` and `gain` |
| `PUT /classes/:id`, to correct it | controller | `name`, and all five `accounts` |
| `GET /classes` | any role | |
| `POST /assets` | bookkeeper | `tag`, `name`, `purchase`, and any `class_id` |
| `PUT /assets/:id` | bookkeeper | `tag`, `name` |
| `PUT /assets/:id/class` | bookkeeper | `class_id` |
| `PUT /assets/:id/purchase`, to correct it | bookkeeper | `date`, `cost`, `scrap_value`, `life_months`, and the same `department_id` |
| `POST /assets/:id/improvements` | bookkeeper | `date`, `amount` |
| `POST /assets/:id/revisions` | bookkeeper | `date`, `life_months`, counted from the purchase |
| `POST /assets/:id/disposal` | bookkeeper | `date`, and any `proceeds` |
| `POST /entries/:id/void` | bookkeeper | |
| `POST /assets/:id/transfers` | bookkeeper | `date`, `department_id` |
| `POST /transfers/:id/cancel` | bookkeeper | |
| `POST /transfers/:id/confirm`, `/reject` | the receiving manager | |
| `GET /assets` | any but admin | `?tag=` |
| `GET /assets/:id`, `/entries`, `/schedule` | any but admin | |
| `GET /transfers` | any but admin | `?status=pending`, `?department_id=` |
| `POST /months/:month/close` | controller | |
| `GET /months`, `GET /months/:month` | bookkeeper, controller | |
| `GET /months/:month/lines`, one for each asset that's owned or has changed | bookkeeper, controller | `?only_late=true`, `?class_id=` |
| `GET /months/:month/journal` | bookkeeper, controller | |
| `GET /rollforward` | bookkeeper, controller | `?from=2026-01&to=2026-12`, which both have to be closed |
| `GET /healthz`, which is 503 while the database is lost | anyone | |

Managers see only the assets that were bought for their department or offered to it. A list has up to 200 `items`, and a `next` to pass as `?after=`. Send an `Idempotency-Key` header with a write, and a retry within a day won't enter it twice. A refusal has an `error` to read, and a conflict also has a `code`.

A write gets 400 if it has a query, or a field that its route doesn't take. One that takes no fields accepts no body, or `{}`. There's no dry run.

Revoking or replacing a token waits only for those of its writes that are being committed at that moment, however slow a close is. Any other write that it has begun gets 401, and saves nothing.

Dates run from 1900 to 2199, a life to 1,200 months, and an asset's cost with its improvements to 9,999,999,999.99. An asset may have 1,000 each of improvements, revisions and transfers. On four cores, each of the first twelve closes of 100,000 assets took 34 to 39 seconds. It makes no difference if they were imported after a trial. A close sums all the closed months, so it slows as they pile up: after ten years it takes nearly three times as long. Other requests go on while it runs, but another close gets 409 `close_running`.

When you upgrade from a build that couldn't correct a class, stop its copies before the first correction, since they would show the new codes in old journals. That build won't start on the upgraded database. If it had no classes at all, stop its copies before the next close. The database refuses a close of theirs that lacks a line, a date, a class or a class's totals. The first start adds up the months that are already closed, which took about two seconds for 400,000 lines.

## The general ledger
Both reports keep cost and accumulated depreciation apart, and include catch-up. Classes go by id, after the assets that have no class, where `class_id` and `account` are left out. A change of class lands in the first open month.

A controller can correct a class's name and codes. It keeps its id and its assets, and the journal posts to the new codes from the next close that begins. **Check the codes before a close,** since a closed month's journal keeps those that it was closed with. A correction is no change of class, so it adds no posting and nothing is `reclassified`. Carry a renumbered account's balance over in the ledger itself.

A journal's `postings` each have an `event`, a `class_id`, a `kind` of account, that `account`'s code and an `amount`, which is positive for a debit. Zeros are left out.

| Event | Debits | Credits |
|-|-|-|
| `reclassification` | `cost` | `accumulated` |
| `addition` | `cost` | `clearing` |
| `depreciation` | `expense`, for each `department_id` | `accumulated` |
| `disposal` | `clearing` by the proceeds, and `accumulated` | `cost` and `gain` |

A roll-forward has `classes`, with a row for each that isn't all zero, and a `total`. A row has:

- `cost`: `opening` + `purchases` + `improvements` - `disposals` + `reclassified` = `closing`
- `accumulated`: `opening` + `expense` - `disposals` + `reclassified` = `closing`
- `net_value`: the closing cost less the closing accumulated depreciation

Neither is paged. With 100,000 assets in 20 classes, a journal took about a quarter of a second, and a year's roll-forward under a hundredth.

## What's proved
The proofs cover the calculation, and stop at the database. They don't show that the right entries and totals are loaded, that only confirmed transfers are among them, or what's saved and sent. Nor do they rule out a panic, which fails the request and saves nothing.

A *line* is one asset's figures for one month. These hold for any entries that are accepted, whatever the closed months add up to:

- Each improvement, revision and transfer counts once. A month uses the life from the latest revision by its end, and of two on one day, the one entered last.
- Once an asset is bought, its remaining value is never below scrap. It's exactly scrap from the last month of its life, unless it was disposed of.
- Expense to date plus remaining value equals cost plus improvements.
- The catch-up is exactly what the closed months lack in purchases, improvements, expense, disposals and proceeds. Only the first open month has any. A voided purchase leaves no value or expense behind.
- A line's movements explain the change from its opening value to its closing value. The first open month opens at what the closed months add up to, and each later one where the last closed.
- A schedule's open months start with the line that the next close would store, or before any close, with the month of purchase. They skip no month from the purchase on, and end with every improvement counted, and the asset at scrap value or disposed of.
- A line shows the date of a disposal in its month or before, and of no later one.
- Reports leave out blank lines. A line never counts as blank if the asset is owned at the month's end, or if its date of disposal differs from that on the asset's previous line.
- The departments' shares add up to the expense, and their catch-ups to its catch-up.
- A department pays for the days that it held the asset. Its share of a month's own expense is right to within a cent, and is nothing if it held the asset on no day of that month.
- However late a transfer, the catch-up leaves each department paying for the days that it held the asset, give or take a cent for each month in which it shared it. One that held it in no earlier month gets back all that it was charged.

These hold for the general ledger, whatever the lines and the classes' totals are:

- Each line takes its asset's opening balances out of the class that it had, and puts its closing balances in the class that it has now. That class gets all of the line's purchases, improvements, expense and proceeds, and no other class changes. What's reclassified adds up to zero.
- Each event's postings add up to zero, if what's reclassified cancels out and the departments' shares add up to each class's expense. The database checks both at a close.
- A class's `cost` and `accumulated` postings add up to the month's change in those balances. That a posting has the right account code, or the right department, is only tested.
- Each row of a roll-forward adds up, and the total's opening and closing balances are the sums of the listed rows'. That the rows have the right figures, and that none is missing, is only tested.

Some of these rules use the class or the date of disposal on an asset's previous line. Finding those is only tested. Nothing about correcting a class is proved: the next two sections say what's checked and tested of it.

## What's checked at run time
The database refuses:

- To update, delete or add to a closed month's rows, which include its classes' codes, or to close any month but the next.
- A line that's under scrap value or doesn't add up.
- A close in which a line doesn't open where the asset closed the month before, or its shares don't add up to its expense and its catch-up.
- A close that leaves out an asset which had value, or after which an asset's cost to date isn't what its purchase and improvements said as the close began.
- A close that leaves out an asset which is owned at the month's end, or a disposal that no line has shown yet.
- A close in which a line lacks the class that its asset had as the close began, a class's totals don't match its lines or explain the balances on them, or what's reclassified doesn't cancel out.
- To delete a class, or give two the same name.
- A transfer that wasn't entered by a manager of the receiving department.
- A purchase for another department than the asset's purchase before it.
- To delete an entry, or change it other than by voiding it once. A transfer can't be voided.

It doesn't work out the expense again. The server checks, whenever it uses an asset's closed totals, that their shares add up to their expense.

## What's only tested
- Who gets the odd cents, and that a catch-up moves none of them unless something was late.
- Loading and saving, a report's sums, which lines are left out as blank or listed as late, and which entries are refused. These, and the point above, are compared with a day-by-day model, on drawn histories that go through the server and seven closes. Their dates take in year ends, leap days and the 31st.
- Which postings and rows the two reports have, with their order, codes and amounts. Also that each class opens where it last closed, and that the total net value is the month's closing value. These are compared with a model on the same histories, for every month and period. One script has 20,000 classes, and slow/large_year.py, which the gate doesn't run, times a year of 100,000 assets.
- That correcting a class changes no other class, no amount and no closed month's journal, and that a refused correction changes nothing. The drawn histories correct classes between their closes.
- That a month has ended before it's closed, that a first close has a purchase to report, and the limits on amounts and entries.
- What's shown of the disposals from before lines had `disposed_on`, and the journals and roll-forwards of months from before there were classes. Also that months which were closed before a class could be corrected keep their codes.
- Who may call each route, and what a manager sees. One scene is played with and without another department's asset, and a manager's replies have to be the same to the byte. That leaves out the gaps in ids, which count up across departments.
- That a token ends promptly, and that no write is saved with it afterward. Each kind of write is held up at its first row and at its last checks, and a script replaces a token that's sending twelve writes at a time.
- That every write refuses a query, and a body that says more than it takes, and then changes nothing.
- That the loser of a race gets the right `code`. Each pair of rival writes is tried with either one held up. The server gives any other conflict the code `conflict`.
- That a close costs about the same after a trial as on a fresh database, and that a request about one asset costs about the same however many others there are. Scripts count the pages that Postgres reads, and slow/times_after_growth.py, which the gate doesn't run, times closes and confirmations.
- A close that races another close, an improvement, a void, a corrected purchase, a change of class, a corrected class or a confirmation. Also entries, confirmations and corrections to classes that race, and retries after crashes and lost replies. Each tries only some of the possible orders and faults.
- That no write waits for a close or makes it start over. Each kind is made while a close is held up, and a script closes 25,000 assets beside entries, changes of tag and an import.
- That a close is refused at once while another runs. A script sends 40 to two copies of the server.
- That `/healthz` fails while the database refuses connections, drops them or is silent, and recovers.
