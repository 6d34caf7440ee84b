import random
import ./app { App }
import ./fixtures { desk_of, record_at }
import ./player { Player, ctrl_h, delete, end_all_mornings, left, right }
import ./screen_reader { expect_whole, record_row, rivals_row }

fn learner_at(work: Desk) -> Player {
  Player.of(App { ..App.new(1), desk: work, phase: :at_last_desk })
}

// Records #1 and #2 were heard at once. From west to east they lie in the order #1, #3, #2.
fn with_three_records() -> Player {
  learner_at(desk_of([record_at(30, 2, 4), record_at(30, 9, 4), record_at(30, 3, 4, morning: 4)]))
}

test "the desk describes the selected record, and draws a line to the one heard with it" {
  var learner = with_three_records()
  screen = learner.press("")
  expect screen.contains("Record #1, morning 1 at 5:30, about 60 m away.")
  expect screen.contains("Heard at once with #2.") and screen.contains("♪1♪4⠤⠤⠤⠤⠤⠤⠤⠤⠤⠤♪1")
  alone = learner.press(right)
  expect alone.contains("It sang alone.") and not alone.contains("⠤")
}

test "s draws a line between each pair that was heard at once within six squares" {
  gap = each(6, 7)
  work = desk_of([
    record_at(30, 0, 4),
    record_at(30, 2, 4, morning: 2),
    record_at(30, 2 + gap, 4, morning: 2),
  ])
  var learner = learner_at(work)
  expect learner.press("s").contains("⠤") == (gap == 6)
  expect not learner.press("s").contains("⠤")
}

test "a letter in either case places a record, and the panel sums up its territory" {
  var learner = with_three_records()
  screen = learner.press("aA")
  expect screen.contains("A1A4") and screen.contains("Your count: 1")
  expect screen.contains("A       2  1 · · 4 ·") and screen.contains("1 of 3 still to place")
  expect learner.press("x").contains("All placed, with 1 set aside.")
}

test "a refusal names the two records" {
  var learner = with_three_records()
  screen = learner.press("aaa")
  expect screen.contains("No: #2 and #1 in A were heard at once")
  expect screen.contains("⠤♪1") and screen.contains("A       2  1")
}

test "w joins territories, u undoes that, and Backspace unplaces" {
  var learner = with_three_records()
  expect learner.press("aab" + left + "w").contains("Move its whole territory")
  expect learner.press("p").contains("P1P4")
  expect learner.press("u").contains("A1A4")
  expect learner.press("\x7f").contains("A1♪4")
}

test "Ctrl-H unplaces a record, and w and Delete a whole territory" {
  var learner = Player.with_first_map()
  before = learner.desk().grouping
  expect learner.press_on(4, ctrl_h).contains("Your count: 3")
  expect learner.desk().grouping.records_in(:unplaced) == [4]
  expect learner.press("uw" + delete).contains("Your count: 2")
  expect learner.desk().grouping.records_in(:unplaced) == [4, 7]
  _ = learner.press("u")
  expect learner.desk().grouping == before
}

test "Ctrl-H and Delete do just what Backspace does, after any key and at both desks" {
  set_time_limit(120s)
  var learner = Player.with_first_map()
  _ = learner.press_on(4, "vc" + each("", "t" + end_all_mornings))
  for first in player.all_keys() {
    var before = copy learner
    _ = before.press(first)
    var expected = copy before
    _ = expected.press("\x7f")
    for key in [ctrl_h, delete] {
      var trial = copy before
      _ = trial.press(key)
      expect trial.state.desk == expected.state.desk
      expect trial.frame().runs() == expected.frame().runs()
    }
  }
}

test "Tab and Shift-Tab go through the records in order" {
  var learner = with_three_records()
  expect learner.press("\t").contains("Record #2")
  expect learner.press("\x1b[Z\x1b[Z").contains("Record #3")
}

test "the desk follows the last morning, even if nothing was heard" {
  var learner = Player.of(App.new(1))
  expect learner.press(end_all_mornings).contains("You have no records")
}

test "an unfinished map isn't handed in, and a record that needs a place is selected" {
  var learner = with_three_records()
  screen = learner.press("aa" + left + "\r")
  expect screen.contains("Not yet: 1 record still to put") and screen.contains("Record #2")
}

test "all six songs that were heard with a record are named, with their territories" {
  // In wood 27, the last stop of these walks hears seven birds, as records #178 to #184.
  var learner = Player.of(App.new(27))
  for morning in 1..=season.mornings {
    walk = if morning % 2 == 1 { right.repeat(7) } else { left.repeat(18) }
    _ = learner.press(walk + " ".repeat(11) + "\r")
  }

  // Setting them all aside leaves #183 selected.
  _ = learner.press("x".repeat(184) + "\x1b[Z".repeat(5))
  lines = learner.press("a\tb\tc\td\te\tf\tg").lines()
  expect lines[record_row].contains("Record #184")
  expect lines[rivals_row].trim() == "At once: #178A, #179B, #180C, #181D, #182E, #183F."
}

// A wood has up to eight residents and three migrants, and a morning has room for twelve stops.
const most_birds = 11
const most_stops = 12 * season.mornings

// Each stop hears the whole crowd, and all of its songs are plotted on one far square.
fn crowded_desk(crowd: Size, stops: Size) -> Desk {
  desk_of(List.filled_by(crowd * stops, index => {
    stop = index / crowd
    record_at(10 * (stop % 12), 12, 4, morning: 1 + stop / 12)
  }))
}

// Reads each record's number and territory from a line, however it's worded, as in ["1A", "2"].
fn rivals_named_in(line: Str) -> List<Text> {
  line.split('#').list()[1..].map(name => {
    name.char_list().filter(c => c is '0'..='9' | 'A'..='P').map(c => "{c}").join("")
  })
}

test "the desk cuts off nothing and names each rival, however many birds sang at once" (seed: u32) {
  set_time_limit(120s)
  var rng = random.new(seed)
  (crowd, stops) = (each(1..=most_birds), rng.between(1, most_stops))
  var work = crowded_desk(crowd, stops)

  // The last stop's records have the longest numbers.
  (last_stop, placing_chance) = (crowd * (stops - 1), rng.between(0, 2))
  for record in last_stop..work.records.size {
    while work.selected != record { work.select_in_order(-1) }
    if rng.below(2) < placing_chance { work.place(:territory(record - last_stop)) }
  }

  while work.selected != last_stop { work.select_in_order(-1) }
  var learner = learner_at(work)

  // One record is unplaced before Enter, so that no question covers the desk.
  for key in ["", "w", "b", "r", "\t", "x", "\x7f", "\r"] {
    screen = learner.press(key)
    expect not screen.contains("…")

    now = learner.desk()
    selected = now.selected else panic("there are records")
    var expected = List<Text>()
    for index, record in now.records {
      if index == selected or record.time != now.records[selected].time { continue }
      letter = if now.grouping.placements[index] is :territory(at) {
        "{letter_name(at)}"
      } else {
        ""
      }

      expected.push("{index + 1}{letter}")
    }

    expect rivals_named_in(screen.lines()[rivals_row]) == expected
  }
}

test "each of two records on one square says that it hides the other" {
  var learner = Player.of(App.new(36))
  eastward = right.repeat(10) + " ".repeat(11)
  _ = learner.press(eastward + "\r" + left.repeat(15) + " ".repeat(10) + "\r" + eastward + "t")
  records = learner.desk().records
  expect records.size == 58 and records[2].plotted == records[52].plotted
  expect learner.press_on(2, "")
    .contains("Record #3, morning 1 at 5:20, about 60 m away. It hides 1 more.")
  expect learner.press_on(52, "")
    .contains("Record #53, morning 3 at 6:10, about 60 m away. It hides 1 more.")
}

test "standing still for all of every morning makes a heap of records that can still be sorted" {
  var learner = Player.of(App.new(77))
  for morning in 1..=season.mornings {
    expect_whole(
      learner.press((if morning % 2 == 1 { right } else { left }).repeat(10) + " ".repeat(11))
    )
    _ = learner.press("\r")
  }

  count = learner.state.survey.records.size
  expect count > 100 and learner.press("").contains("{count} of {count} still to place")
  for _ in 0..count / 2 { expect_whole(learner.press("ax")) }
  _ = learner.press("x".repeat(count))
  expect learner.press("\ry").contains("The real territories")
}
