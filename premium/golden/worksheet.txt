A contested car, unusual rounding and a shortfall

Drivers, riskiest first
  1. Cy     score    3.00
    Points  start 3  3.00  driver.points
  2. Bo     score    2.00
    Points  start 2  2.00  driver.points
  3. Di     score    1.00
    Points  start 1  1.00  driver.points
  4. Al     score    0.00
    Points  start 0  0.00  driver.points

Cars, riskiest first
  1. van    score       2.00
    Value   start 2     2.00  values, row 2: car.value = 8000
  2. coupe  score       1.10
    Value   start 1.10  1.10  values, between rows 1 (0 -> 1) and 2 (8000 -> 2), rounded to 0.05, half even: car.value = 1000

Assignment
  van       Cy  principal driver
  coupe     Bo  by rank
  (no car)  Di  not rated
  (no car)  Al  not rated

Car coupe, rated with Bo
  COMP
    Base     start 100         100.00
    Value    x 1.10            110.00           values, between rows 1 (0 -> 1) and 2 (8000 -> 2), rounded to 0.05, half even: car.value = 1000
    Trend    x 1.000000000001  110.00000000011
    Credit   - 150             -39.99999999989
    Expense  + 60               20.00000000011  choice.expense
    Fives    round              25.00           to 5, ceiling

Car van, rated with Cy
  BI
    Base  start 100  100.00

Fees
  Minimum premium adjustment
    Policy minimum            start 300.00  300.00
    All coverages             - 125.00      175.00

Summary
  coupe COMP                   25.00
  van BI                      100.00
  Minimum premium adjustment  175.00
Premium                       300.00
