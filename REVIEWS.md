# Reviews

## 2027-01-07, at f90d2da
No wrong figure and no lost data were found. There are three bugs, all seen in the built server, on Postgres 15 and four cores.

### Bugs
**1. A close takes minutes if a small register has just grown large.**

- Input: buy 20 assets on 2024-01-01, each for 5,000 with 100 of scrap over 120 months, and close the twelve months of 2024. Let autovacuum analyze the tables, which it does by itself within about a minute. Buy 100,000 more such assets on 2025-01-01, and close 2025-01. That's a trial, and then an import.
- Right: about 35 s, as README.md says of 100,000 assets. On a fresh database they closed in 30 s.
- Seen: 267 s with the assets sent to `POST /assets`, and 252 s with them inserted by SQL. All but about 45 s went on the commit. The next two closes took 33 s each. With 20,000 assets it was 15 s against 4 s, so it grows faster than the register does. Trials of 3 assets for 24 months and of 5 for 12 did the same. One of 60 assets for one month didn't.

**2. A controller's token can't be revoked while their close commits, and it goes on working.**

- Input: as in bug 1. Once `pg_stat_activity` shows the close's `commit`, the admin sends `DELETE /accounts/:id/token` for that controller, and then `POST /accounts/:id/token`.
- Right: the token ends promptly, as it does earlier in a close. NOTES.md expects that a token can end while its close runs, and revoking is the only way to stop a stolen one.
- Seen: each request waited 30 s and got 503. After each, the same token changed a class's name and codes, and got 200. Revoking worked once the close was over, more than three minutes later. This was seen only together with bug 1.

**3. A change of tag that races a purchase can get a conflict with no `code`.** The last session noticed this too.

- Input: at the same time, `PUT /assets/1` and `POST /assets`, both with the same unused tag.
- Right: the loser gets 409 with `"code": "tag_taken"`. README.md says that a conflict has a `code`.
- Seen: in 115 of 400 tries the `PUT` got 409 `{"error": "it already exists"}`. Only one request ever got the tag. Two changes of tag that raced were answered correctly, and so were a class's correction and a new class.

### For the owner to decide
README.md or NOTES.md names both of these, and the program does as they say.

- **Should a mistyped code stay in a closed month's journal?** A class had 6010, a month was closed, and the code was corrected to 6100. That month's journal still posts to 6010, so a ledger with no such account can't take it unedited. The ticket says that the journal posts to the new codes, but rule 1 says that it never changes. No route shows a journal before its close.
- **Should a first close of the wrong month be final?** With a purchase on 2026-01-01, a first close of 2026-12 got 201. Eleven months' expense became December's catch-up, and those months can never have reports of their own.

### What was tried
- **Figures.** Twenty random registers went through 14 closes each, with late entries, voids, corrected purchases, transfers, changes of class and corrected codes. After each close, the journals to date matched a day-by-day model, written apart from the project's, to the cent for every class and department. The codes were right, each line was the one that the schedule had forecast, and no earlier report had changed.
- **Upgrading.** Fifteen more were begun on the first build (9c2136e), and upgraded after seven closes. Their old reports were unchanged, and their journals matched the model.
- **Input.** Blank, invisible, long and NUL text, repeated JSON fields, amounts and dates at and past their limits, and odd ids, months, periods and pages.
- **Callers.** Strangers, wrong roles and another department's manager. A token that was replaced in the middle of a correction's body, and one that was revoked early in a close.
- **Repeats and restarts.** One key sent eight times at once to two copies, a close's key after a restart, and a kill during a close of 40,000 assets. Also 64 bookkeepers' requests at once.
- **Size.** 100,000 assets, and 50 assets from 1900 that each have 1,000 improvements, revisions and transfers, among 1,000 departments.

## 2027-01-07, a second review, at a4250fb
This one looked where the first didn't. No wrong figure and no lost data were found. There's one new bug, seen in the built server on Postgres 15 and four cores. The code hasn't changed since the first review, so its three bugs and two questions stand. They weren't tried again.

### Bug
**4. Confirming a large reorganization takes a quarter of an hour.** Each confirmation gets slower with the number of transfers that its department has been offered.

- Input: buy 50,000 assets for department 1, each on 2024-01-01 for 5,000 with 100 of scrap over 120 months. Ask for a transfer of each to department 2, dated 2024-03-01, and run `analyze`. That department's manager then confirms them, four at a time.
- Right: a confirmation concerns one asset, so it should cost about the same however many others there are. That's half of the register that README.md times. Asking for all 50,000 transfers took 41 s, and rejecting 39,000 took 30 s.
- Seen: 46,800 confirmations took 975 s, with other trials running for part of that time. On a quiet machine, 1,000 confirmations took 3.3 s when the department had 1,000 transfers, 7.5 s when it had 10,000 and 26 s when it had 50,000. Sending 1, 4, 16 or 64 at a time made no difference. With the backlog cleared, a new transfer to that department still took 31 ms to confirm.
- Every confirmation got 200, and a bookkeeper's entries weren't held up. Someone who confirms by hand wouldn't notice.

### What was tried
- **Upgrading from the builds in between.** Eight random registers were begun on each of 9f72dc5, 36f3f23 and 0388c08, and upgraded after six of their twelve closes. Their reports, journals, roll-forwards and open schedules matched those of the same requests on today's build, and so did the lines from the two later builds. Keys from before the upgrade weren't entered twice. Eight more from 9f72dc5 had disposals for nothing, which NOTES.md says show late. Only their journals and roll-forwards up to the first new close differed.
- **Upgrading during a close** of 60,000 assets, from 36f3f23 and 0388c08. The close finished, and its journal was right, even after its class was corrected. No entry waited more than 1.5 s.
- **A backup.** Eight closed months of 100,000 assets went through `pg_dump` and `pg_restore`. The copy's next report and journal matched the original's, whose close lost its connections partway and was retried under its key.
- **A close under pressure.** Its key was retried twice a second, and 40 times at once, and entries and `/healthz` stayed prompt. Closes of 100 very long histories finished beside 256 readers of schedules, 64 corrections of purchases, and 32 corrections of one purchase.
- **Races,** 150 times each: two corrections, voids or returns of a purchase, a confirmation with a cancellation and a rejection, two improvements that together pass the limit, two disposals with a later improvement, two departments of one name, a swap of class names, and changes of class, tag and token. Each outcome could have come from taking them in turn, and each conflict had a `code`.
- **Keys and input.** One key on another asset, body, route, month or account. Misspelled fields, amounts with exponents, odd filters and another list's `after`. README.md's example gave the figures that it shows.
- **Size.** Managers' lists and schedules among 100,000 assets and 50,000 transfers, and whole lists page by page. A journal of 100,300 postings, for 100,000 assets at the highest cost. Twenty years of closes on a register that grew to 3,600 assets.
