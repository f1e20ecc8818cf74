# Reviews

## 2027-01-06, of 45a5f71

One bug, which is about speed. No price was found that the rules forbid.

### Bug: a ZIP table takes minutes if `allowed` writes the same numbers another way

**Input.** `allowed` lists 42,000 ZIP codes as `10000`, `10001` and so on. A table has a row for each coverage and ZIP code, and writes them as `10000.0`, as a script that exports a spreadsheet often does. This makes both files from the second example:

    import json
    m = json.load(open("premium/examples/records/manual.json"))
    h = json.load(open("premium/examples/records/household.json"))
    zips = list(range(10000, 52000))
    m["allowed"] = {"household.zip": zips}
    m["tables"]["zips"] = {"keys": ["coverage", "household.zip"],
        "rows": [[c, float(z), 1.05] for c in m["coverages"] for z in zips]}
    m["steps"].insert(1, {"name": "ZIP", "times": {"table": "zips"}})
    h["facts"]["zip"] = 10007
    json.dump(m, open("tmp/manual.json", "w"))
    json.dump(h, open("tmp/household.json", "w"))

**Right answer.** 2049.64, in under a second. README.md says that `500` equals `500.00`, and the quote takes 0.2 s with `z` in place of `float(z)`, or without `allowed`.

**What it did.** It gave 2049.64 after 163 s. With one row for each ZIP code, 5,000 took 0.6 s, 10,000 took 2.5 s, and 42,000 took 42 s.

### For the owner to decide

These follow the written rules, but give no warning. Each starts from the second example, which costs 1954.64. The first three add `stored` and `use` as the ticket on stored cars does.

1. **A stored car may keep BI, PD and COLL, at the spare-car rating.** Calling the wagon "stored" and changing no coverage gives 1567.64. Should a manual be able to say which coverages a stored car may have?
2. **If every car is stored, points can cost nothing** (the open question in NOTES.md). Maria alone, in territory "02", has the pickup, with its BI, and the roadster. If both are stored, she pays 337.76 with a clean record or with an accident. With the pickup in use, it's 364.76 or 411.76. Also, `"stored": {}` is accepted, and stores every car.
3. **A mistyped value undoes `stored`.** In that ticket's case 2, a roadster whose use is "Stored" gives 449.76 in place of 945.76. `allowed` catches that, unless its own fact is mistyped: `car.usage`, which nothing else in the manual names, is accepted and checks nothing.
4. **A point that's written as text drops out of an interpolating table.** With `"25,000"`, `"$25000"` or `"25000 "` for 25000 in "car values", the line runs past it, and the premium is 1912.64. It takes `allowed` to catch these, though `"25000"` is always refused.
5. **A slip in a birth year is priced.** Theo, born on 1009-11-02, is rated as over 70, for 1285.64. It takes an upper limit on age in the manual to catch that.

A name still settles a tie, as the owner has already decided (1739.88 for Ann, and 1567.88 for Zoe).

### What was tried

- 3,000 random quotes against a new model in exact fractions. They mixed stored cars, both directions, first calls, ties, unrated drivers, same-day incidents, leap days, ends of months, minimums and all seven ways of rounding. 2,833 had the same pairing, points, coverages and premium, and the other 167 stopped at the same table.
- About 150 odd inputs: repeated, misspelled and null members, numbers at the limit of 5,000 digits, dates on each boundary, facts that `stored` can't see, and ids with control characters. Files were also empty, cut short, doubled, swapped or not UTF-8, and the output was full or closed. None caused a panic.
- 20,000 cars and 25,000 drivers who each have a principal car took 1.7 s. Fifty factors of 5,000 digits took 3.1 s.

## 2027-01-07, of 947f8aa

Two bugs, both about speed, and one of them is from the last review. No price was found that the rules forbid.

### Bug, still there: a ZIP table that writes its numbers another way than `allowed`

The code hasn't changed since the review above. Its input took 184 s this time.

### Bug: a long `allowed` list and many conditions on that fact take minutes

**Input.** `allowed` lists 42,000 ZIP codes, and each has a local fee of its own, as a script might write them. Both places write the codes the same way.

    import json
    m = json.load(open("premium/examples/records/manual.json"))
    h = json.load(open("premium/examples/records/household.json"))
    zips = [str(z) for z in range(10000, 52000)]
    m["allowed"] = {"household.zip": zips}
    m["fees"] += [{"name": "Local levy " + z, "per": "policy",
        "when": {"household.zip": z}, "amount": 5} for z in zips]
    h["facts"]["zip"] = "10007"
    json.dump(m, open("tmp/manual.json", "w"))
    json.dump(h, open("tmp/household.json", "w"))

**Right answer.** 1959.64, in under a second. The same quote takes 0.05 s without `allowed`, which README.md recommends against slips.

**What it did.** It gave 1959.64 after 103 s. Likelier manuals are hurt less. With the same codes shared among 14,000 fees (one for each town), it took 34 s. With 3,000 (one for each county) it took 7 s, and with 400 it took 0.9 s.

### For the owner to decide

The five above are still open. These also follow the written rules, but give no warning. Each starts from the second example, which costs 1954.64, unless it says otherwise.

1. **A worse record can cost less.** The wagon is the only car, and Maria was born on 2004-06-15. With just an accident on 2026-01-10, the premium is 2109.88. With speeding on 2026-06-10 as well, it's 2066.88. Her score passes Theo's, so she's rated in his place, and his age is no longer charged for.
2. **Without a `record`, the points of a driver on a stored car cost nothing.** In the first example, with just the wagon and the ticket's stored roadster, Maria gets the roadster. The premium is 1481.76 whether she gives 0 points or 2. Should `stored` need a `record`?
3. **A slip in an earlier key also drops a point from an interpolating table.** If "car values" is keyed on territory too, and its row for 25000 has "1" in place of "01", the line runs past that row, and the premium is 1912.64. It takes `allowed` to catch that.
4. **A range with no ends fits every number.** With `{}` or `{"from": null}` in place of `{"from": 3}`, both drivers pay "State filing", for 2004.64. An empty list is refused. Should this be too?
5. **A fee or a step that's pasted twice is charged twice.** A second "Policy fee" gives 1974.64, and a second "Age" gives 3826.64. The worksheet shows both lines.

### What was tried

- 5,149 changes of one thing in a manual or a household: each member left out, repeated, null, of another kind, huge or tiny, and an unknown member in each object. None caused a panic, and no unknown or repeated member of the formats got through.
- 2,000 random quotes with stored cars, first calls, negative amounts and all seven ways of rounding. All 179,838 printed steps were worked again in exact fractions, and each summary added up. Shuffling the lists changed no premium. Removing the stored cars changed no driver or points on a car in use.
- About 100 odd inputs: exponents, dates, minimums, numbers in quotes, and ids in other scripts or with control characters. Files had a byte order mark or CRLF, or came through a pipe or a link.
- README.md's library example, built in another project. A manual and a household that were written back to JSON and read again gave the same worksheet.

## 2027-01-07, of b2d4c51

No new bug. The code hasn't changed since 45a5f71, so the two bugs about speed above are still open. They weren't timed again.

### For the owner to decide

The ten above are still open. These also follow the written rules. Each starts from the second example, which costs 1954.64, and the first six give no warning.

1. **A stored car can lower the premium.** With just the wagon, the family pays 1800.88. Add a stored trailer worth 2000, with COMP at a deductible of 1000, and it's 1568.76, since "Multi-car" now applies. The ticket asks for stored cars to be in `car_count`, but no fact counts the cars in use. Should the library supply one?
2. **A slip in the effective date's year is priced.** With 2037-03-01 for 2027-03-01, Theo is 27 and Maria's speeding is too old, for 1147.64. Limits on age don't catch it, and `allowed` can't name that date. Should a manual give the dates for which it's in force?
3. **A stray minus sign is priced, unless it's on a factor or a discount.**
   - With -265 for COLL's base rate, the wagon ranks last and is spare, and "Minimum" lifts its COLL to 35.00. The premium is 1407.64.
   - A `minimum_premium` of -250 turns the minimum off. Maria alone, with just PD on the hatchback, pays 200.88 in place of 270.88.
4. **A condition that can never hold is accepted.** "Good student" is for BI, PD and COLL. With `"coverage": "COMP"` in its `when`, nobody gets it, for 2101.64. With `{"car_count": [2, "3+"]}` on "Multi-car", three cars lose that discount, for 2288.64. `allowed` can't name either fact.
5. **`"coverages": null` on a step means every coverage,** though `[]` and `"when": null` are refused. If the wagon also has COMP at 500, null on "Age" gives 2120.64 in place of 2022.64.
6. **`"true"` in quotes slips past a list that has a word in it.** If "Good student" asks for `[true, "pending"]`, and Theo gives `"true"`, it's 2101.64. A number in quotes is refused in the same place.
7. **The refusal for a repeated point misleads.** With `[10000, 0.75]` twice in "car values", the quote rightly stops, but says `rows 2 and 5 of table "car values" both fit car.value = 3500`. Both rows are for 10000, and neither fits 3500.

### What was tried

- 8,000 random tables that interpolate, against a new model. They were unsorted, and mixed points, lists, ranges, words, repeats and `5.0` for `5`. Every number, stop and cited row agreed.
- About 130 odd inputs, chosen to see which slips are accepted and change a price. None caused a panic.
- The library, from another project: a manual and a household built wholly in code, a checked manual edited and checked again, and 2,192 effective dates quoted by eight tasks that shared one manual. The price changed on just the two right days.
- A manual that was rewritten or replaced during 500 quotes. Each gave the old price or the new, or said that the file was empty. Pipes that stalled for 70 s, in or out, lost nothing. A signal or a limit on file size never left part of a worksheet with exit 0.
- A table of a million rows took 1.2 s, and as long to refuse with a slip in its last row. 42,000 tables, 42,000 conditional steps, 100,000 incidents on one day, and 40,000 tied drivers each took under 2 s.
- Large tables are slow for a fleet, though not for a household. 200 cars took 27 s with that million rows, and 35 s with 210,000 rows that interpolate.
