# Notes

## Open questions
SPEC.md is silent on these. Each says what the service does until the owner decides.

- **Which method of depreciation?** Straight line, by whole months. The month of purchase is charged in full, and the month of disposal isn't charged.
- **Which manager confirms a transfer?** One from the receiving department, since it takes on the expense. A bookkeeper enters the transfer, and the sending department isn't asked.
- **Where do the books begin?** The first close may name any month that has ended. All that's dated earlier is that month's catch-up, and earlier months can't be closed afterward. So to bring in old equipment, first close the month before the first one to be reported.
- **What's the remaining value of a disposed asset?** What it was worth when it left. That amount leaves the books as a disposal, and isn't expense or charged to a department.

## Rules that must always hold
1. A closed month's figures never change.
2. A late entry or correction lands, whole and once, in the first open month, as a catch-up amount.
3. An asset never depreciates below its scrap value.
4. Expense to date plus remaining value equals cost plus improvements, to the cent.
5. A month opens at the value that the last one closed at, and its movements explain the difference.
6. The departments' shares add up to the expense, to the cent.
7. No transfer moves expense to a department until that department's manager has confirmed it.
