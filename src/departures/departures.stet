// Shares preferred departure times among pilgrim groups whose routes use the same walkways.

pub module

import ./announced
import ./bookings
import ./bottlenecks
import ./clock
import ./course
import ./differences
import ./fairness
import ./mistakes
import ./party
import ./pilgrimage
import ./planner
import ./report

// What the stewards supply.
pub type ClockTime = clock.ClockTime
pub type Pilgrimage = pilgrimage.Pilgrimage
pub type Segment = pilgrimage.Segment
pub type Restriction = pilgrimage.Restriction
pub type Route = pilgrimage.Route
pub type Group = pilgrimage.Group
pub type Request = pilgrimage.Request
pub type Window = pilgrimage.Window
pub type Name = pilgrimage.Name
pub type SegmentNames = pilgrimage.SegmentNames
pub type Amount = pilgrimage.Amount
pub type PositiveAmount = pilgrimage.PositiveAmount
pub type IntervalMinutes = pilgrimage.IntervalMinutes
pub type RoundMinutes = pilgrimage.RoundMinutes

// Why a pilgrimage is refused.
pub type Mistake = mistakes.Mistake
pub type Kind = mistakes.Kind

// A draft that has been given out, and why one is refused.
pub type Announced = announced.Announced
pub type Wish = pilgrimage.Wish
pub type Flaw = announced.Flaw

// What they get back from `Timetable.draft` and `Timetable.redraft`.
pub type Timetable = planner.Timetable
pub type Trip = bookings.Trip
pub type Party = party.Party
pub type Member = party.Member
pub type Members = party.Members
pub type Course = course.Course
pub type Pass = course.Pass
pub type Leg = course.Leg
pub type Setback = planner.Setback
pub type Bottlenecks = planner.Bottlenecks
pub type Bottleneck = bottlenecks.Bottleneck
pub type Crowding = bottlenecks.Crowding
pub type Steps = bottlenecks.Steps
pub type OtherTrip = bottlenecks.OtherTrip
pub type Companion = bottlenecks.Companion
pub type RoundTime = bottlenecks.RoundTime
pub type Inconvenience = fairness.Inconvenience
pub type Difference = differences.Difference
pub type Placement = differences.Placement

// The timetable as the command prints it, for people to read.
pub fn as_text(timetable: Timetable) -> Text { report.as_text(timetable) }

pub fn as_json(timetable: Timetable) -> Text { report.as_json(timetable) }
