// Shares preferred departure times among pilgrim groups whose routes use the same walkways.

pub module

import ./clock
import ./mistakes
import ./pilgrimage

// What the stewards supply.
pub type ClockTime = clock.ClockTime
pub type Pilgrimage = pilgrimage.Pilgrimage
pub type Segment = pilgrimage.Segment
pub type Restriction = pilgrimage.Restriction
pub type Route = pilgrimage.Route
pub type Group = pilgrimage.Group
pub type Request = pilgrimage.Request
pub type Window = pilgrimage.Window
pub type Name = pilgrimage.Name
pub type SegmentNames = pilgrimage.SegmentNames
pub type Amount = pilgrimage.Amount
pub type PositiveAmount = pilgrimage.PositiveAmount
pub type IntervalMinutes = pilgrimage.IntervalMinutes

// Why a pilgrimage is refused.
pub type Mistake = mistakes.Mistake
pub type Kind = mistakes.Kind
