Example Mutual, six-month auto policy

Driving records
  Effective date  2027-03-01
  Maria
    born          1979-06-15        age 47
    2025-08-10    counted           18 months ago, prior_incidents = 0
      months      36                periods, row 1: incident.kind = "speeding"
      Kind        start 1     1.00  incidents, row 1: incident.kind = "speeding"
      Repeat      skip        1.00  doesn't apply: prior_incidents = 0
      Aged        skip        1.00  doesn't apply: months_ago = 18
    total points              1.00
  Theo
    born          2009-11-02        age 17
    total points              0.00

Drivers, riskiest first
  1. Theo   score       2.45
    Age     start 2.45  2.45  ages, row 1: driver.age = 17
    Points  x 1.00      2.45  points, row 1: driver.points = 0
  2. Maria  score       1.15
    Age     start 1.00  1.00  ages, row 3: driver.age = 47
    Points  x 1.15      1.15  points, row 2: driver.points = 1

Cars, riskiest first
  1. wagon           score      646.20
    BI: Base rate    start 212  212.00   base rates, row 1: coverage = "BI", household.territory = "01"
    PD: Base rate    start 148  148.00   base rates, row 2: coverage = "PD", household.territory = "01"
    COLL: Base rate  start 265  265.00   base rates, row 3: coverage = "COLL", household.territory = "01"
    COLL: Car value  x 1.080    286.20   car values, between rows 2 (10000 -> 0.75) and 3 (25000 -> 1.20), rounded to 0.001, half up: car.value = 21000
  2. hatchback       score      360.00
    BI: Base rate    start 212  212.00   base rates, row 1: coverage = "BI", household.territory = "01"
    PD: Base rate    start 148  148.00   base rates, row 2: coverage = "PD", household.territory = "01"
  3. pickup          score      246.484
    BI: Base rate    start 212  212.00   base rates, row 1: coverage = "BI", household.territory = "01"
    COMP: Base rate  start 74    74.00   base rates, row 4: coverage = "COMP", household.territory = "01"
    COMP: Car value  x 0.466     34.484  car values, between rows 1 (2000 -> 0.40) and 2 (10000 -> 0.75), rounded to 0.001, half up: car.value = 3500

Assignment
  wagon      Theo         by rank  car_points = 0 (Theo 0)
  hatchback  Maria        by rank  car_points = 1 (Maria 1)
  pickup     (spare car)           car_points = 0

Car pickup, rated as a spare car
  BI
    Base rate     start 212    212.00     base rates, row 1: coverage = "BI", household.territory = "01"
    Limit         x 1.22       258.64     limits, row 2: coverage = "BI", choice.limit = "50/100"
    Cents         round        258.64     to 0.01, half up
    Age           x 0.80       206.912    ages, row 5: driver.age = "spare"
    Points        x 1.00       206.912    surcharges, row 1: car_points = 0
    Good student  skip         206.912    doesn't apply: driver.good_student = false
    Multi-car     less 15%     175.8752
    Dollars       round        176.00     to 1, half up
    Minimum       at least 35  176.00
  COMP
    Base rate     start 74      74.00     base rates, row 4: coverage = "COMP", household.territory = "01"
    Car value     x 0.466       34.484    car values, between rows 1 (2000 -> 0.40) and 2 (10000 -> 0.75), rounded to 0.001, half up: car.value = 3500
    Deductible    x 0.82        28.27688  deductibles, row 3: choice.deductible = 1000
    Cents         round         28.28     to 0.01, half up
    Multi-car     less 15%      24.038
    Dollars       round         24.00     to 1, half up
    Minimum       at least 35   35.00

Car wagon, rated with Theo
  BI
    Base rate     start 212    212.00     base rates, row 1: coverage = "BI", household.territory = "01"
    Limit         x 1.22       258.64     limits, row 2: coverage = "BI", choice.limit = "50/100"
    Cents         round        258.64     to 0.01, half up
    Age           x 2.45       633.668    ages, row 1: driver.age = 17
    Points        x 1.00       633.668    surcharges, row 1: car_points = 0
    Good student  less 10%     570.3012
    Multi-car     less 15%     484.75602
    Dollars       round        485.00     to 1, half up
    Minimum       at least 35  485.00
  PD
    Base rate     start 148    148.00     base rates, row 2: coverage = "PD", household.territory = "01"
    Limit         x 1.06       156.88     limits, row 5: coverage = "PD", choice.limit = 50000
    Cents         round        156.88     to 0.01, half up
    Age           x 2.45       384.356    ages, row 1: driver.age = 17
    Points        x 1.00       384.356    surcharges, row 1: car_points = 0
    Good student  less 10%     345.9204
    Multi-car     less 15%     294.03234
    Dollars       round        294.00     to 1, half up
    Minimum       at least 35  294.00
  COLL
    Base rate     start 265    265.00     base rates, row 3: coverage = "COLL", household.territory = "01"
    Car value     x 1.080      286.20     car values, between rows 2 (10000 -> 0.75) and 3 (25000 -> 1.20), rounded to 0.001, half up: car.value = 21000
    Deductible    x 1.00       286.20     deductibles, row 2: choice.deductible = 500
    Cents         round        286.20     to 0.01, half up
    Age           x 2.45       701.19     ages, row 1: driver.age = 17
    Points        x 1.00       701.19     surcharges, row 1: car_points = 0
    Good student  less 10%     631.071
    Multi-car     less 15%     536.41035
    Dollars       round        536.00     to 1, half up
    Minimum       at least 35  536.00

Car hatchback, rated with Maria
  BI
    Base rate     start 212    212.00    base rates, row 1: coverage = "BI", household.territory = "01"
    Limit         x 1.22       258.64    limits, row 2: coverage = "BI", choice.limit = "50/100"
    Cents         round        258.64    to 0.01, half up
    Age           x 1.00       258.64    ages, row 3: driver.age = 47
    Points        x 1.15       297.436   surcharges, row 2: car_points = 1
    Good student  skip         297.436   doesn't apply: driver.good_student = false
    Multi-car     less 15%     252.8206
    Dollars       round        253.00    to 1, half up
    Minimum       at least 35  253.00
  PD
    Base rate     start 148    148.00    base rates, row 2: coverage = "PD", household.territory = "01"
    Limit         x 1.06       156.88    limits, row 5: coverage = "PD", choice.limit = 50000
    Cents         round        156.88    to 0.01, half up
    Age           x 1.00       156.88    ages, row 3: driver.age = 47
    Points        x 1.15       180.412   surcharges, row 2: car_points = 1
    Good student  skip         180.412   doesn't apply: driver.good_student = false
    Multi-car     less 15%     153.3502
    Dollars       round        153.00    to 1, half up
    Minimum       at least 35  153.00

Fees
  Policy fee                         start 20    20.00
  Theft prevention fund (pickup)     start 0.88   0.88
  Theft prevention fund (wagon)      start 0.88   0.88
  Theft prevention fund (hatchback)  start 0.88   0.88

Summary
  pickup BI                           176.00
  pickup COMP                          35.00
  wagon BI                            485.00
  wagon PD                            294.00
  wagon COLL                          536.00
  hatchback BI                        253.00
  hatchback PD                        153.00
  Policy fee                           20.00
  Theft prevention fund (pickup)        0.88
  Theft prevention fund (wagon)         0.88
  Theft prevention fund (hatchback)     0.88
Premium                              1954.64
