# Notes

## Open questions
None.

## Rules that always hold
1. Every car gets exactly one rated driver or the manual's spare-car rating. No driver is rated on two cars, no car is spare while a driver is left over, and no driver goes unrated while a lower-ranked driver is rated.
2. An id decides a rank only where the manual's scores and any tie-breaks are equal, and the worksheet says so.
3. A stored car never takes a driver, or any points, away from a car in use.
4. Every incident is on the worksheet once. A driver's points are exactly the sum of those marked "counted", and each of those points is in exactly one car's `car_points`.
5. A missing table entry stops the quote and is named, and what a refusal says of a table's rows is true of them. Nothing is guessed: not a default, not a point beyond the table, not a line across another row, and not one of two rows that both fit.
6. Each worksheet step follows from the one before. Arithmetic is exact, and nothing is rounded except where the manual says.
7. Every coverage that was chosen is charged once, and no other is. The coverages and fees sum exactly to the premium.
8. Nobody pays less than the manual's minimum. That minimum is never below zero, and nor is a coverage's start, a coverage's charge or a fee.
9. No household is priced with a value that the manual doesn't allow. That includes an incident's facts, and an age or points that the library works out.
10. No household is priced under a manual that has one of these slips in a pattern:
    - the wrong kind of value for a supplied fact, in a condition or a table that interpolates
    - a coverage that a step isn't for, in that step's condition
    - a range with no ends, in a condition or in `allowed`.
11. A long `allowed` list adds little to a quote's time, however its numbers are written, and however many values are checked against it.

## Other rules
These are the ones that SPEC.md, README.md and its reference, FORMATS.md, don't give.
- A name that the file formats don't have is refused, since it's probably a misspelling. Facts and choices that the manual never names are ignored.
- A number in a file may have up to 5,000 digits. Money is limited to 2^63 - 1 cents.
- A household needs a driver and a car, and each car needs a coverage. Drivers' ids have to differ, and so do cars'.
- `"incidents": []` gives no date, and so needs no `effective_date`. `null` for `incidents`, `born` or `effective_date` is the same as leaving it out.
- A manual is refused if a condition, or a table that interpolates, names a coverage that it doesn't offer, has a range with no number in it, or has a number in quotes among a fact's other numbers. In any other table, such a row stops only the quotes that need it, unless `allowed` rules out its value.
- A value is checked against `allowed` before any incident can read it: first all that the household gives, and then each driver's age.
- A fact that the manual asks for has to be given, even if it only decides a discount. But a condition is read in order, and stops at the first fact that doesn't match.
- A condition refuses a value of another kind than its pattern, such as an age of "17" in quotes, even if the pattern lists words beside its numbers. So a numeric condition stops a quote whose spare car has a word for that fact, unless an earlier part, such as `"spare_car": false`, doesn't match. In a table, such a value just doesn't fit that row.
- A table's gaps and overlaps stop only the quotes that meet them. A key beyond an interpolating table's points is a missing entry, even if the last point is given twice. So is a key between a point and a range or a list.
- A score or a tie-break sees only its own driver's or car's facts, and the household's. So does a fee per driver or per car, so a fee per car can't ask for `spare_car`.
- The worksheet names the drivers who aren't rated, and a fee per driver is charged for them too.
- `principals_first` is read even for a driver who isn't rated, or whose principal car is stored, so a fact that it lacks stops the quote.
- `months` is compared as it stands, so it may be a fraction, and 0 or less makes an incident too old.
- An incident of 0 points is counted, and is a prior incident. One that ends below zero stops the quote, even if another on that day has more.
- Under a manual with `record`, points go to a car whatever its coverages, and the assignment shows every car's `car_points`, even if no step asks for them.
- A coverage or a fee that ends below zero, or on a fraction of a cent, stops the quote.
