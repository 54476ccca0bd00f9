#!/usr/bin/env -S python3 -B
# Closes two months after a trial and an import, while the database's statistics still describe the
# trial. That mustn't read many more of its pages than on a fresh database.
from support.trials import FRESH_DATABASE, Trial, check_figures, work_on

_, fresh = work_on(FRESH_DATABASE, assets=20_000)
reports, pages = work_on(Trial(assets=20, months=12, then="analyze"), assets=20_000)
check_figures(*reports)
assert pages < 1.25 * fresh, (pages, fresh)
