# Notes

## Open questions for the owner
- **May a loss from an earlier period go to another company?** The spec has losses that expire, but limits relief to overlapping days. By default it may, if the two companies qualified both on the days that the loss arose and on the days that the profit was earned. The rule `carried_losses` can forbid it, or drop the first condition.
- **Must a company use its own losses before it shares them?** Some jurisdictions say so, and the spec doesn't. Here it needn't: a loss goes where it saves the most tax.
- **Which limits does a jurisdiction have?** The spec names none. There are four here: the ownership threshold, the years that a loss lasts, who may use a carried loss, and a cap on the relief of each profit. The cap is for each company and counts all relief. There's no allowance shared by a whole group, no cap on carried losses alone, and no carrying back.

## Rules that must always hold
1. No unit of loss is used twice.
2. No company's taxable profit goes below zero, and none gets more relief than the jurisdiction allows.
3. Relief is limited to the overlapping days when both companies met the ownership threshold.
4. No loss is used before it arose, or after it expired.
5. Used, expired and carried losses equal the starting losses exactly.
6. No other assignment within these rules saves more tax, or lets less expire.
7. What one company pays in compensation another receives, and nobody pays more than the loss they were given.

## Other rules that a user would notice
