// The words for a record and for a comparison. This module knows nothing about the screen.
import ./comparison
import ./desk { Desk }
import ./grouping { Grouping, letter_name }
import ./survey { Record, Stop }

// Records are numbered from 1, in the order that they were heard.
pub fn record_name(index: Size) -> Text { "#{index + 1}" }

pub fn name_with_territory(sorted: Grouping, index: Size) -> Text {
  letter = sorted.letter_of(index) else return record_name(index)
  "{record_name(index)} in {letter_name(letter)}"
}

pub fn short_name(sorted: Grouping, index: Size) -> Text {
  letter = sorted.letter_of(index) else return record_name(index)
  "{record_name(index)}{letter_name(letter)}"
}

pub fn describe(index: Size, record: Record) -> Text {
  time = "morning {record.time.morning} at {record.time.clock()}"
  "Record {record_name(index)}, {time}, about {record.heard_from.meters_to(record.plotted)} m away"
}

pub fn comparison_text(work: Desk, stops: [Stop]) -> Text? {
  (first, second) = try work.compared
  (one, other) = (letter_name(first), letter_name(second))
  tally = comparison.tally(work, first, second, stops)
  if tally.stops() == 0 { return "{one} and {other}: no stops to go by." }
  "{one} and {other} over {tally.stops().with_noun("stop", "stops")}: at once {tally.at_once}, "
    + "only {one} {tally.only_first}, only {other} {tally.only_second}, neither {tally.neither}."
}
