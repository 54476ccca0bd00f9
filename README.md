# Equipment depreciation register

An HTTP service on Postgres that spreads the cost of equipment over months, by the straight-line method, and over the departments that held it. A controller closes each month for good, and anything entered late shows as a catch-up amount in the first open month. [NOTES.md](NOTES.md) has the accounting rules.

## Running it
`stet build` writes the program to tmp/main. Give it an empty database on Postgres 14 or later, and it creates its tables. It listens on 127.0.0.1:8080, unless you set `HOST` or `PORT`.

```sh
export ADMIN_TOKEN=$(openssl rand -hex 16)
kit/bin/with-database tmp/main &   # uses DATABASE_URL if it's set, or else starts a development database
```

Once it's listening, this buys a press, closes January, and then enters an improvement that January missed:

```sh
api() { curl -s "127.0.0.1:8080$2" -H "Authorization: Bearer $1" ${3:+--json "$3"}; echo; }
token() { api $ADMIN_TOKEN /accounts/$1/token '{}' | cut -d'"' -f4; }

api $ADMIN_TOKEN /departments '{"name": "Shop"}'
api $ADMIN_TOKEN /accounts '{"name": "Kim", "role": "bookkeeper"}';  KIM=$(token 2)
api $ADMIN_TOKEN /accounts '{"name": "Cora", "role": "controller"}'; CORA=$(token 3)

api $KIM /assets '{"tag": "P-1", "name": "Press", "purchase":
  {"date": "2026-01-01", "cost": 1300, "scrap_value": 100, "life_months": 12, "department_id": 1}}'
api $CORA /months/2026-01/close '{}'
api $KIM /assets/1/improvements '{"date": "2026-01-20", "amount": 120}'
api $CORA /months/2026-02/close '{}'
```

February's report has these figures. `closing` is `opening`, plus purchases and improvements, less expense and disposals, from both `current` and `catch_up`.

```json
{
  "opening": 1200.00,
  "current":  {"purchases": 0.00, "improvements": 0.00, "expense": 110.00, "disposals": 0.00, "proceeds": 0.00},
  "catch_up": {"purchases": 0.00, "improvements": 120.00, "expense": 10.00, "disposals": 0.00, "proceeds": 0.00},
  "closing": 1200.00,
  "gain_on_disposals": 0.00,
  "departments": [{"department_id": 1, "expense": 110.00, "catch_up": 10.00}]
}
```

## Routes
| Route | Who | Takes |
|-|-|-|
| `POST /departments` | admin | `name` |
| `GET /departments` | any role | |
| `POST /accounts`, `GET /accounts` | admin | `name`, `role`, and a manager's `department_id` |
| `POST`, `DELETE /accounts/:id/token` | admin | |
| `POST /assets` | bookkeeper | `tag`, `name`, `purchase` |
| `PUT /assets/:id` | bookkeeper | `tag`, `name` |
| `PUT /assets/:id/purchase`, to correct it | bookkeeper | `date`, `cost`, `scrap_value`, `life_months`, `department_id` |
| `POST /assets/:id/improvements` | bookkeeper | `date`, `amount` |
| `POST /assets/:id/revisions` | bookkeeper | `date`, `life_months`, counted from the purchase |
| `POST /assets/:id/disposal` | bookkeeper | `date`, and any `proceeds` |
| `POST /entries/:id/void` | bookkeeper | |
| `POST /assets/:id/transfers` | bookkeeper | `date`, `department_id` |
| `POST /transfers/:id/cancel` | bookkeeper | |
| `POST /transfers/:id/confirm`, `/reject` | the receiving manager | |
| `GET /assets` | any but admin | `?tag=` |
| `GET /assets/:id`, `/entries`, `/schedule` | any but admin | |
| `GET /transfers` | any but admin | `?status=pending`, `?department_id=` |
| `POST /months/:month/close` | controller | |
| `GET /months`, `GET /months/:month` | bookkeeper, controller | |
| `GET /months/:month/lines`, one for each asset | bookkeeper, controller | `?only_late=true` |
| `GET /healthz` | anyone | |

Managers see only the assets that were bought for their department or offered to it. A list has up to 200 `items`, and a `next` to pass as `?after=`. Send an `Idempotency-Key` header with a write, and a retry won't enter it twice. A refusal has an `error` to read, and a conflict also has a `code`.

Dates run from 1900 to 2199, a life to 1,200 months, and an asset's cost with its improvements to 9,999,999,999.99. An asset may have 1,000 each of improvements, revisions and transfers. On four cores, each of the first closes of 100,000 assets took about 15 seconds. A close sums all the closed months, so it slows as they pile up.

## What's proved
These are about the calculation of an asset's lines, for any history and any totals of its closed months.

- Once it's bought, its remaining value is never below scrap, and is exactly scrap from the last month of its life, unless it was disposed of.
- Expense to date plus remaining value equals cost plus improvements.
- The catch-up is exactly what the closed months' totals lack, and later months have none. A voided purchase leaves no value or expense behind.
- Each line reconciles its opening and closing values. The first open month opens at what the closed months add up to, and each later one where the last closed.
- The departments' shares add up to the expense, and their catch-ups to its catch-up.

## What's checked at run time
The database refuses to update, delete or add to a closed month's rows. It also refuses a line that's under scrap value or doesn't add up, and a transfer that wasn't entered by a manager of the receiving department. The server checks, whenever it reads an asset's closed totals, that their shares add up to their expense.

## What's only tested
- Which department gets how much, which revised life stands in a month, and that a schedule runs to its end. These are also compared with a day-by-day model.
- Loading and saving, a report's sums, the order of closes, and which entries are refused.
- Who may call each route, and what a manager sees.
- Entries, confirmations and closes that race, and retries after crashes and lost replies.
