# Notes

## Open questions
SPEC.md is a brief, so these were decided without the owner.
- **Where does a policy minimum's shortfall go?** The coverages and fees have to sum to the premium, so it's listed as a fee, and isn't spread over the coverages. Other fees don't count toward the minimum.
- **Who wins a tie in rank?** The id that sorts first counts as the riskier, so that the order of a household's lists can't change its price. Renaming a tied driver or car can.
- **What if there are more drivers than cars?** Those left over aren't rated, and the worksheet names them.

## Rules that always hold
1. Every car gets exactly one rated driver or the manual's spare-car rating. No driver is rated on two cars, and no car is spare while a driver is left over.
2. A missing table entry stops the quote and is named. Nothing is guessed: not a default, not a point beyond the table, and not one of two rows that both fit.
3. Each worksheet step follows from the one before. Arithmetic is exact, and nothing is rounded except where the manual says.
4. The coverages and fees sum exactly to the premium.
5. Nobody pays less than the manual's minimum, and no coverage or fee is negative.
6. Every coverage that was chosen is charged once, and no other is.
