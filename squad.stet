// Every name that a user of the library can import. `stet doc squad.stet` shows them in full.
//
// `Squad.new(dossier)` checks a Dossier, and the Squad then answers three questions:
// - `reviews()` labels the players and judges the lists, with a Review for each competition.
// - `try_signing(name)` adds one player to the lists, with an Impact for each competition.
// - `try_plan(plan)` makes all of a Plan's moves together, and returns an Appraisal.
pub module

import ./src/calendar
import ./src/career
import ./src/departures
import ./src/dossiers
import ./src/entries
import ./src/lending
import ./src/lists
import ./src/places
import ./src/plans
import ./src/signings
import ./src/squads
import ./src/standing
import ./src/training

pub type Squad = squads.Squad

// A dossier, and its players.
pub type Dossier = dossiers.Dossier
pub type Player = dossiers.Player
pub type Registration = career.Registration
pub type Loan = career.Loan
pub type AcademySpell = career.AcademySpell

// A competition, and its rules.
pub type Competition = dossiers.Competition
pub type Limits = places.Limits
pub type Definition = training.Definition
pub type Window = training.Window
pub type MonthDay = calendar.MonthDay
pub type EntireSeasons = training.EntireSeasons
pub type LoanCredit = career.LoanCredit
pub type Exemption = standing.Exemption
pub type Count = places.Count
pub type Positive = training.Positive

// A transfer plan.
pub type Plan = plans.Plan
pub type Move = plans.Move
pub type Sign = plans.Sign
pub type Borrow = plans.Borrow
pub type Lend = plans.Lend
pub type Release = plans.Release

// A review, which has each player's standing and the verdict on the list.
pub type Review = entries.Review
pub type Standing = standing.Standing
pub type Presence = standing.Presence
pub type Label = training.Label
pub type Credit = training.Credit
pub type Milestone = training.Milestone
pub type Verdict = lists.Verdict
pub type Breach = lists.Breach
pub type Quota = places.Quota
pub type Sheet = places.Sheet
pub type Seat = places.Seat
pub type Place = places.Place

// What would come of a signing.
pub type Impact = entries.Impact
pub type Outcome = signings.Outcome

// What would come of a plan.
pub type Appraisal = squads.Appraisal
pub type LendingCost = lending.LendingCost
pub type Goal = lending.Goal
pub type Departures = departures.Departures

// Why a dossier, a signing or a plan was refused.
pub type Problem = dossiers.Problem
pub type Section = dossiers.Section
pub type Flaw = career.Flaw
pub type NoSuchPlayer = squads.NoSuchPlayer
pub type PlanProblem = plans.PlanProblem
