// A printed draft and its rows. report.stet writes them, and announced.stet reads them back for a
// redraft. Stewards keep their drafts, so older ones still have to be read after a change here.
import json { Json }
import time
import ./clock { ClockTime, PrintedTime }
import ./fairness { Inconvenience }
import ./pilgrimage { Name, Wish }

// `Reason` is a bottleneck and `Change` is a difference, or raw JSON if they needn't be read.
pub data Report<Reason, Change> {
  trips: List<TripRow>,
  setbacks: List<SetbackRow<Reason>>,
  inconvenience: Map<Name, Inconvenience>,
  differences: List<Change>?,  // Only a redraft has this field.
}

pub Report<Reason: Json, Change: Json> is Json { null_is_none = false }

pub type GroupNames = List<Name> where not it.is_empty(), "can't be empty"

pub data TripRow {
  day: time.Date,
  groups: GroupNames,
  people: Size,
  camp: Name,
  destination: Name,
  route: Name,
  departure: PrintedTime,
  arrival: PrintedTime,
  start_back: PrintedTime,
  back_in_camp: PrintedTime,
}

pub data SetbackRow<Reason> {
  day: time.Date,
  group: Name,
  destination: Name,
  preferred: PrintedTime,
  departure: PrintedTime??,  // A plain optional would read a missing field as null.
  bottlenecks: List<Reason>,
} where departure is not none, "needs a departure, or null"

// It's none if the request is unplaced.
pub fn SetbackRow.moved_to(self) -> ClockTime? { (try (try @departure)).time }

pub fn SetbackRow.wish(self) -> Wish {
  Wish { day: @day, group: @group, destination: @destination, preferred: @preferred.time }
}
