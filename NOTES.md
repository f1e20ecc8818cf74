# Notes

## Open questions
None.

## Rules that always hold
1. Every car gets exactly one rated driver or the manual's spare-car rating. No driver is rated on two cars, and no car is spare while a driver is left over.
2. A missing table entry stops the quote and is named. Nothing is guessed: not a default, not a point beyond the table, not a line across another row, and not one of two rows that both fit.
3. Each worksheet step follows from the one before. Arithmetic is exact, and nothing is rounded except where the manual says.
4. The coverages and fees sum exactly to the premium.
5. Nobody pays less than the manual's minimum, and no coverage or fee is negative.
6. Every coverage that was chosen is charged once, and no other is.
7. No driver goes unrated while a lower-ranked driver is rated.
8. An id decides a rank only where the manual's scores and any tie-breaks are equal, and the worksheet says so.
9. No household is priced with a value that the manual doesn't allow. That includes an incident's facts, and an age or points that the library works out.
10. Every incident is on the worksheet once, and a driver's points are exactly the sum of those marked "counted".
11. Every counted point is in exactly one car's `car_points`.
12. A stored car never takes a driver, or any points, away from a car in use.
13. Under a manual without `stored`, no car is stored, and the rules for stored cars change nothing on the worksheet.
14. No household is priced from a coverage that starts below zero, or under a minimum premium that's below zero.
15. No household is priced under a manual that gives a supplied fact a pattern of the wrong kind, in a condition or a table that interpolates, or whose step has a condition that names a coverage that the step isn't for.
16. No household is priced under a manual that has a range with no ends in a condition or in `allowed`.
17. A long `allowed` list adds little to a quote's time, however its numbers are written, and however many values are checked against it.
18. What a refusal says of a table's rows is true of them.

## Other rules
- A fact that the manual asks for has to be given, even if it only decides a discount. A condition is read in order, and stops at the first fact that doesn't match. Facts and choices that the manual never names are ignored.
- A condition refuses a value of another kind than its pattern, such as an age of "17" in quotes, even if the pattern lists words beside its numbers. In a table, such a value just doesn't fit that row.
- A numeric condition stops a quote whose spare car has a word for that fact, unless an earlier part of the condition, such as `"spare_car": false`, doesn't match.
- A score or a tie-break sees only its own driver's or car's facts, and the household's. So does a fee per driver or per car, so a fee per car can't ask for `spare_car`.
- Drivers beyond the cars aren't rated, and the worksheet names them. A fee per driver is also charged for a driver who isn't rated.
- If two drivers have first call on one car, the riskier gets it, and the other is paired by rank. `principals_first` is read even for a driver who isn't rated, so a fact that it lacks stops the quote.
- Drivers beyond the cars in use are rated on the stored cars, as rule 1 needs. They're paired by rank, in the manual's direction, and have no first call on any car.
- `principals_first` is read even for a driver whose principal car is stored.
- Points go to a car whatever its coverages, even if none of them asks for `car_points`. `stored` is how a manual avoids that.
- A table's gaps and overlaps stop only the quotes that meet them. A key beyond an interpolating table's points is a missing entry, even if the last point is given twice. So is a key between a point and a range or a list.
- A shortfall from the minimum premium is listed as a fee, and other fees don't count toward the minimum.
- An amount may go below zero between steps. A coverage or a fee that ends below zero, or on a fraction of a cent, stops the quote.
- A household needs a driver and a car, and each car needs a coverage. Drivers' ids have to differ, and so do cars'.
- A name that the file formats don't have is refused, since it's probably a misspelling.
- A manual is refused if a condition, or a table that interpolates, names a coverage that it doesn't offer, has a range with no number in it, or has a number in quotes among a fact's other numbers. In any other table, such a row stops only the quotes that need it, unless `allowed` rules out its value.
- An empty list as a pattern refuses the manual, in any table, in any condition and in `allowed`.
- `"incidents": []` gives no date, and so needs no `effective_date`. `null` for `incidents`, `born` or `effective_date` is the same as leaving it out.
- A household is refused if an incident is dated before its driver's `born`. The day of birth itself is accepted, and a driver without `born` has no earliest date.
- A value is checked against `allowed` before any incident can read it: first all that the household gives, and then each driver's age.
- `months` is compared as it stands, so it may be a fraction, and 0 or less makes an incident too old.
- An incident of 0 points is counted, and is a prior incident. One that ends below zero stops the quote, even if another on that day has more.
- Under a manual with `record`, the assignment shows every car's `car_points`, even if no step asks for them.
- A number in a file may have up to 5,000 digits. Money is limited to 2^63 - 1 cents.
