# Household Auto Premium

This library works out what a household pays for its car insurance. It's for programmers who build an insurer's quoting or billing tools, and for the underwriters who check their prices.

You give it two JSON files. The **manual** has the insurer's rules: which numbers to multiply, and where to round. The **household** has the drivers, the cars and the coverages that they chose. The library ranks the drivers and the cars by risk, pairs them, and prices each coverage. You get a **worksheet**, which shows every step, so that anyone can check the premium by hand.

The library is in premium/, and a small command in src/ drives it. Both are written in Stet.

## The words that it uses

- A **coverage** is one kind of insurance on one car. Each manual names its own. The examples have BI (bodily injury to others), PD (damage to their property), COLL (collision), and COMP (comprehensive, which is for theft, fire and weather).
- A **fact** is something that a price depends on, such as a driver's age or a car's value.
- A car's **rated driver** is the one whose facts set its price. If drivers outnumber cars, the least risky of them aren't rated.
- A **spare car** is one that's left without a driver. The manual gives facts that stand in for a driver's, which are called the spare-car rating.
- A driver's **principal car** is the one that they drive most. A manual may give them **first call** on it, so that they get it before the other drivers are paired by rank.
- A **stored car** is laid up, and the others are **in use**. The cars in use get their drivers first.
- An **incident** is an accident or a ticket on a driver's record. It earns **points**, which a manual may charge for.

## Get a quote from the command

Run this at the top of the project:

    stet build
    tmp/main premium/examples/manual.json premium/examples/household.json

It quotes a family of two drivers and three cars, and prints [this worksheet](premium/examples/worksheet.txt), which ends with a premium of **1954.64**. Here is how it prices one coverage. The columns are the step, what it did, the amount so far, and where its number came from.

      COMP
        Base rate     start 74      74.00     base rates, row 4: coverage = "COMP", household.territory = "01"
        Car value     x 0.466       34.484    car values, between rows 1 (2000 -> 0.40) and 2 (10000 -> 0.75), rounded to 0.001, half up: car.value = 3500
        Deductible    x 0.82        28.27688  deductibles, row 3: choice.deductible = 1000
        Cents         round         28.28     to 0.01, half up
        Multi-car     less 15%      24.038
        Dollars       round         24.00     to 1, half up
        Minimum       at least 35   35.00

The program never guesses. If the wagon were worth more than the manual's table covers, it would print only this:

    quote: ranking car "wagon", COLL, step "Car value": table "car values" has no entry for car.value = 90000

It exits with 1 if the manual can't rate the household, with 2 if the command line or a file is wrong, and with 3 if its output was lost.

## Get a quote from the library

Save this as example.stet at the top of the project, and run `stet run example.stet`.

```stet
import io
import premium { Household, Manual }

fn main() {
  manual = Manual.from_json(io.read("premium/examples/manual.json"))
  household = Household.from_json(io.read("premium/examples/household.json"))
  sheet = premium.quote(manual, household)
  for car in sheet.cars { Console.print("{car.id}: {car.driver else "spare"}") }
  Console.print("premium: {sheet.premium}")
}
```

It prints each car's rated driver, and then the premium:

    pickup: spare
    wagon: Theo
    hatchback: Maria
    premium: 1954.64

A quote that stops fails with a `Refusal`, which has the problem as data. `from_json` and `Manual.new` fail with the reason too. But a `Household`, `Driver`, `Car`, `Table` or `Rounding` that's built in code panics if it breaks its rules, so read what a user has typed with `from_json`. [premium.stet](premium/premium.stet) lists the types.

To use the library in another project, copy in premium/ and add the line `folder premium restricted` to package.stet. It uses no files, clock or network.

## Write your own files

Start from [the example's manual](premium/examples/manual.json) and [its household](premium/examples/household.json). [FORMATS.md](FORMATS.md) describes both files and the rules for rating them, with a second example that has driving records. [NOTES.md](NOTES.md) has the fine points.

Large files are quick to rate. A quote of 200 cars through 63 steps and a table of 42,000 rows takes about half a second. One of 20,000 cars, 25,000 drivers and 100,000 incidents takes about two seconds. A list of 42,000 allowed ZIP codes adds about a tenth of a second, even if a table has four rows for each of them.

## What's proved

Stet's compiler proves these of every quote, for every manual and household.

1. **Every car gets exactly one rated driver or the spare-car rating.** No driver is on two cars, no car is spare while a driver is left over, and nobody goes unrated while a lower-ranked driver is rated.
2. **Each step follows exactly from the one before.** Every coverage that was chosen is charged once, and no other is. It goes through the manual's steps in order, with the facts of that car and its rated driver, and what's charged is its last line.
3. **The coverages and fees sum exactly to the premium.** None is negative, and no coverage starts below zero. Nobody pays less than the manual's minimum, and its fees come on top of that.
4. **A missing table entry stops the quote, and is named.** So does a missing fact, when it's read. A table's number is from the only row that fits, or from the line between the nearest two points, and what a refusal says of a table's rows is true.
5. **No household is priced with a value that the manual doesn't allow.** That includes an age or points that were worked out, and this check refuses no other household.

These parts of a quote are also proved to follow the rules in FORMATS.md:

- The scores, the rankings, their marks for ties, the first calls and the pairs are the ones that the manual directs.
- A car is stored just when the manual says so, and then never takes a driver, or any `car_points`, away from a car in use.
- Every incident is on the worksheet once, and is rightly marked as counted, too old or same day. A driver's points are the sum of those that are counted, and are in exactly one car's `car_points`. The rest of the quote sees that age and those points as the driver's own facts.
- The fees are just those whose conditions hold, with the amounts that the manual gives.

A manual and a household are **checked for slips** as they're read or built. It's proved that none of these gets past those checks:

- An id or one of the manual's coverages is repeated, or the minimum premium is below zero.
- A calculation has no start, or a second one.
- A step is for no coverage, or its condition names a coverage that the step isn't for.
- A pattern is an empty list, or names a value that the manual doesn't allow and that isn't exempt.
- A condition, `allowed` or a table that interpolates has a coverage that isn't offered, a range with no number in it, or the wrong kind of value for a fact that the library supplies.
- A condition or `allowed` has a range with no ends.

## Where the proofs stop

The proofs begin with a `Manual` and a `Household`, and end before anything is printed. They don't rule out a panic, and they rely on the claims of Stet's libraries of big integers and dates.

They can't tell whether a manual says what its author meant. A line between two points never crosses another row whose other keys fit, but it does run past a mistyped row, such as one with `"25,000"` for 25000, or territory `"1"` for `"01"`. Use `allowed` to catch those slips. Points cost something only if the manual's steps charge for them, and are moved off a stored car only under a manual with a `record`.

These are **only tested**, by examples and against plain models:

- The files are read correctly. That includes refusing a repeated or misspelled member, a misspelled table, a misspelled coverage in a step's list, a supplied fact in `allowed`, and a number in quotes among other numbers.
- Months are counted as FORMATS.md says. A household is refused for a date that's bad, is after the effective date or lacks one, for an incident before birth, and for giving both a fact and what it's worked out from.
- A sound manual or quote isn't refused. For a quote, that's proved only of a single lookup, a step's arithmetic and the check against `allowed`.
- A condition is read in order, and refuses a value of the wrong kind. If `stored`, `principals_first` or a fee's `when` lacks a fact, it stops the quote, and doesn't just count as unmet.
- A refusal has the right place and wording, names the right value if one isn't allowed, and names the first of several problems.
- The order of a household's lists doesn't change its premium, and a long `allowed` list adds little time.
- The command and the printed worksheet are right, including its marks for ties and stored cars. So are the two lines of working for a shortfall from the minimum, whose amount is proved.
