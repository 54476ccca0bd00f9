# What has to hold of any report.
from collections import Counter

from .server import call


def check_adds_up(figures):
    moved = sum(
        flows["purchases"] + flows["improvements"] - flows["expense"] - flows["disposals"]
        for flows in (figures["current"], figures["catch_up"])
    )
    assert figures["opening"] + moved == figures["closing"], figures
    assert sum(share["expense"] for share in figures["departments"]) == figures["current"]["expense"]
    assert sum(share["catch_up"] for share in figures["departments"]) == figures["catch_up"]["expense"]


def check_in_sequence(months):
    for month in months:
        check_adds_up(month)
    assert [month["opening"] for month in months] == [0] + [month["closing"] for month in months[:-1]]


# Checks a month's journal and roll-forward against its report, and returns the roll-forward's rows.
def check_general_ledger(token, report):
    month = report["month"]
    rolled = call(token, "GET", f"/rollforward?from={month}&to={month}")
    assert rolled["total"]["net_value"] == report["closing"], rolled["total"]

    by_event, by_account = Counter(), Counter()
    for posting in call(token, "GET", f"/months/{month}/journal")["postings"]:
        by_event[posting["event"]] += posting["amount"]
        by_account[posting.get("class_id"), posting["kind"]] += posting["amount"]
    assert not any(by_event.values()), by_event
    for row in rolled["classes"]:
        for kind, sign in [("cost", 1), ("accumulated", -1)]:
            assert row[kind]["opening"] + sign * by_account[row.get("class_id"), kind] == row[kind]["closing"]
    return rolled["classes"]
