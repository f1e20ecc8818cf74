# Reviews

## 2027-01-06, of 45a5f71

One bug, which is about speed. No price was found that the rules forbid.

### Bug: a ZIP table takes minutes if `allowed` writes the same numbers another way

**Input.** `allowed` lists 42,000 ZIP codes as `10000`, `10001` and so on. A table has a row for each coverage and ZIP code, and writes them as `10000.0`, as a script that exports a spreadsheet often does. This makes both files from the second example:

    import json
    m = json.load(open("premium/examples/records/manual.json"))
    h = json.load(open("premium/examples/records/household.json"))
    zips = list(range(10000, 52000))
    m["allowed"] = {"household.zip": zips}
    m["tables"]["zips"] = {"keys": ["coverage", "household.zip"],
        "rows": [[c, float(z), 1.05] for c in m["coverages"] for z in zips]}
    m["steps"].insert(1, {"name": "ZIP", "times": {"table": "zips"}})
    h["facts"]["zip"] = 10007
    json.dump(m, open("tmp/manual.json", "w"))
    json.dump(h, open("tmp/household.json", "w"))

**Right answer.** 2049.64, in under a second. README.md says that `500` equals `500.00`, and the quote takes 0.2 s with `z` in place of `float(z)`, or without `allowed`.

**What it did.** It gave 2049.64 after 163 s. With one row for each ZIP code, 5,000 took 0.6 s, 10,000 took 2.5 s, and 42,000 took 42 s.

### For the owner to decide

These follow the written rules, but give no warning. Each starts from the second example, which costs 1954.64. The first three add `stored` and `use` as the ticket on stored cars does.

1. **A stored car may keep BI, PD and COLL, at the spare-car rating.** Calling the wagon "stored" and changing no coverage gives 1567.64. Should a manual be able to say which coverages a stored car may have?
2. **If every car is stored, points can cost nothing** (the open question in NOTES.md). Maria alone, in territory "02", has the pickup, with its BI, and the roadster. If both are stored, she pays 337.76 with a clean record or with an accident. With the pickup in use, it's 364.76 or 411.76. Also, `"stored": {}` is accepted, and stores every car.
3. **A mistyped value undoes `stored`.** In that ticket's case 2, a roadster whose use is "Stored" gives 449.76 in place of 945.76. `allowed` catches that, unless its own fact is mistyped: `car.usage`, which nothing else in the manual names, is accepted and checks nothing.
4. **A point that's written as text drops out of an interpolating table.** With `"25,000"`, `"$25000"` or `"25000 "` for 25000 in "car values", the line runs past it, and the premium is 1912.64. It takes `allowed` to catch these, though `"25000"` is always refused.
5. **A slip in a birth year is priced.** Theo, born on 1009-11-02, is rated as over 70, for 1285.64. It takes an upper limit on age in the manual to catch that.

A name still settles a tie, as the owner has already decided (1739.88 for Ann, and 1567.88 for Zoe).

### What was tried

- 3,000 random quotes against a new model in exact fractions. They mixed stored cars, both directions, first calls, ties, unrated drivers, same-day incidents, leap days, ends of months, minimums and all seven ways of rounding. 2,833 had the same pairing, points, coverages and premium, and the other 167 stopped at the same table.
- About 150 odd inputs: repeated, misspelled and null members, numbers at the limit of 5,000 digits, dates on each boundary, facts that `stored` can't see, and ids with control characters. Files were also empty, cut short, doubled, swapped or not UTF-8, and the output was full or closed. None caused a panic.
- 20,000 cars and 25,000 drivers who each have a principal car took 1.7 s. Fifty factors of 5,000 digits took 3.1 s.
