// Rates a household's auto insurance by an insurer's manual. FORMATS.md describes both files.
//
//     manual = premium.Manual.from_json(manual_bytes)
//     household = premium.Household.from_json(household_bytes)
//     sheet = premium.quote(manual, household)
//     Console.print("{sheet.premium}")

pub module

import ./assignment
import ./calculation
import ./car_points
import ./facts
import ./household
import ./incidents
import ./manual
import ./number
import ./pairing
import ./patterns
import ./printing
import ./problems
import ./ranking
import ./rating
import ./records
import ./rounding
import ./steps
import ./tables
import ./worksheet

pub type Side = tables.Side

pub type Number = number.Number
pub type Money = rounding.Money

// A household, which is read from JSON or built from its parts.
pub type Household = household.Household
pub type Driver = household.Driver
pub type Incident = household.Incident
pub type Car = household.Car
pub type Facts = household.Facts
pub type Value = household.Value

// A manual, which is read from JSON or made from its Contents by `Manual.new`.
pub type Manual = manual.Manual
pub type Contents = manual.Contents
pub type RecordRules = manual.RecordRules
pub type AssignmentRules = manual.AssignmentRules
pub type Direction = manual.Direction
pub type Fee = manual.Fee
pub type FeeBasis = manual.FeeBasis
pub type Step = steps.Step
pub type Instruction = steps.Instruction
pub type Operator = calculation.Operator
pub type Operand = steps.Operand
pub type Reference = steps.Reference
pub type Rounding = rounding.Rounding
pub type Table = tables.Table
pub type Row = tables.Row
pub type Pattern = patterns.Pattern
pub type Range = patterns.Range
pub type Fact = facts.Fact

// A finished quote.
pub type Worksheet = worksheet.Worksheet
pub type DrivingRecord = records.DrivingRecord
pub type RatedIncident = incidents.RatedIncident
pub type Outcome = incidents.Outcome
pub type RatedCar = worksheet.RatedCar
pub type CarPoints = car_points.CarPoints
pub type Share = car_points.Share
pub type Charge = worksheet.Charge
pub type Assignment = assignment.Assignment
pub type Ranking = ranking.Ranking
pub type Score = ranking.Score
pub type ScorePart = ranking.ScorePart
pub type Pairing = pairing.Pairing
pub type Calculation = calculation.Calculation
pub type Line = calculation.Line
pub type Action = calculation.Action
pub type Figure = calculation.Figure
pub type Source = calculation.Source
pub type Origin = tables.Origin
pub type Point = tables.Point
pub type Reading = facts.Reading

// What's wrong with a manual, and what stopped a quote.
pub type Mistake = manual.Mistake
pub type Refusal = problems.Refusal
pub type Problem = problems.Problem
pub type NotMoney = rounding.NotMoney

// Assigns the drivers to the cars, and works out the premium. Stops at the first problem.
pub fn quote(rules: Manual, members: Household) -> Worksheet fails Refusal {
  // So the claims on rating.quote hold for what callers get.
  claim same as rating.quote

  rating.quote(rules, members)
}

// Returns all of a worksheet's working, as lines of text.
pub fn worksheet_text(sheet: Worksheet) -> Text { printing.worksheet_text(sheet) }
