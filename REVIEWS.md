# Reviews

## 2027-01-07, at f90d2da
No wrong figure and no lost data were found. There are three bugs, all seen in the built server, on Postgres 15 and four cores.

### Bugs
**1. A close takes minutes if a small register has just grown large.**

- Input: buy 20 assets on 2024-01-01, each for 5,000 with 100 of scrap over 120 months, and close the twelve months of 2024. Let autovacuum analyze the tables, which it does by itself within about a minute. Buy 100,000 more such assets on 2025-01-01, and close 2025-01. That's a trial, and then an import.
- Right: about 35 s, as README.md says of 100,000 assets. On a fresh database they closed in 30 s.
- Seen: 267 s with the assets sent to `POST /assets`, and 252 s with them inserted by SQL. All but about 45 s went on the commit. The next two closes took 33 s each. With 20,000 assets it was 15 s against 4 s, so it grows faster than the register does. Trials of 3 assets for 24 months and of 5 for 12 did the same. One of 60 assets for one month didn't.

**2. A controller's token can't be revoked while their close commits, and it goes on working.**

- Input: as in bug 1. Once `pg_stat_activity` shows the close's `commit`, the admin sends `DELETE /accounts/:id/token` for that controller, and then `POST /accounts/:id/token`.
- Right: the token ends promptly, as it does earlier in a close. NOTES.md expects that a token can end while its close runs, and revoking is the only way to stop a stolen one.
- Seen: each request waited 30 s and got 503. After each, the same token changed a class's name and codes, and got 200. Revoking worked once the close was over, more than three minutes later. This was seen only together with bug 1.

**3. A change of tag that races a purchase can get a conflict with no `code`.** The last session noticed this too.

- Input: at the same time, `PUT /assets/1` and `POST /assets`, both with the same unused tag.
- Right: the loser gets 409 with `"code": "tag_taken"`. README.md says that a conflict has a `code`.
- Seen: in 115 of 400 tries the `PUT` got 409 `{"error": "it already exists"}`. Only one request ever got the tag. Two changes of tag that raced were answered correctly, and so were a class's correction and a new class.

### For the owner to decide
README.md or NOTES.md names both of these, and the program does as they say.

- **Should a mistyped code stay in a closed month's journal?** A class had 6010, a month was closed, and the code was corrected to 6100. That month's journal still posts to 6010, so a ledger with no such account can't take it unedited. The ticket says that the journal posts to the new codes, but rule 1 says that it never changes. No route shows a journal before its close.
- **Should a first close of the wrong month be final?** With a purchase on 2026-01-01, a first close of 2026-12 got 201. Eleven months' expense became December's catch-up, and those months can never have reports of their own.

### What was tried
- **Figures.** Twenty random registers went through 14 closes each, with late entries, voids, corrected purchases, transfers, changes of class and corrected codes. After each close, the journals to date matched a day-by-day model, written apart from the project's, to the cent for every class and department. The codes were right, each line was the one that the schedule had forecast, and no earlier report had changed.
- **Upgrading.** Fifteen more were begun on the first build (9c2136e), and upgraded after seven closes. Their old reports were unchanged, and their journals matched the model.
- **Input.** Blank, invisible, long and NUL text, repeated JSON fields, amounts and dates at and past their limits, and odd ids, months, periods and pages.
- **Callers.** Strangers, wrong roles and another department's manager. A token that was replaced in the middle of a correction's body, and one that was revoked early in a close.
- **Repeats and restarts.** One key sent eight times at once to two copies, a close's key after a restart, and a kill during a close of 40,000 assets. Also 64 bookkeepers' requests at once.
- **Size.** 100,000 assets, and 50 assets from 1900 that each have 1,000 improvements, revisions and transfers, among 1,000 departments.
