# The people and the assets that a script starts with.
from dataclasses import dataclass
from decimal import Decimal

from .postgres import run_sql
from .server import ADMIN, call

MAX_AMOUNT = Decimal("9999999999.99")
SHOP, LAB = 1, 2  # The first two departments.
KEEPER_ID = 2


# Everyone's tokens. `managers` has one for each department, by its id.
@dataclass
class Office:
    keeper: str
    controller: str
    managers: dict


def add_account(role, **more):
    account = call(ADMIN, "POST", "/accounts", {"name": role, "role": role, **more})
    return call(ADMIN, "POST", f"/accounts/{account['id']}/token")["token"]


def open_office(departments=2):
    ids = [call(ADMIN, "POST", "/departments", {"name": f"D{n}"})["id"] for n in range(departments)]
    keeper, controller = add_account("bookkeeper"), add_account("controller")
    return Office(keeper, controller, {id: add_account("manager", department_id=id) for id in ids})


def purchase(date, cost, life, scrap=100):
    return {"date": date, "cost": cost, "scrap_value": scrap, "life_months": life, "department_id": SHOP}


def buy(keeper, tag, date, cost, life):
    return call(keeper, "POST", "/assets", {"tag": tag, "name": tag, "purchase": purchase(date, cost, life)})["id"]


# Puts assets straight into the database, where requests would take too long. Each tag begins with
# the date. `class_id` may be SQL about n, which counts from 1, and the other terms about the asset's id.
def import_assets(count, date, cost=5000, scrap=100, life=120, department=SHOP, class_id="null"):
    run_sql(f"""
        with added as (
          insert into asset (tag, name, class_id)
          select '{date} ' || (select count(*) from asset) + n, 'Mill', {class_id}
          from generate_series(1, {count}) n
          returning id)
        insert into entry (asset_id, kind, date, cost, scrap_value, life_months, department_id, entered_by)
        select id, 'purchase', '{date}', {cost}, {scrap}, {life}, {department}, {KEEPER_ID} from added
    """)


# An asset's purchase and transfer have the same id as it does, unless others came in between.
def import_and_offer_to_lab(count):
    import_assets(count, "2024-01-01")
    run_sql(f"""
        insert into transfer (asset_id, date, department_id, asked_by)
        select id, '2024-03-01', {LAB}, {KEEPER_ID} from (select id from asset order by id desc limit {count}) latest
        order by id
    """)
