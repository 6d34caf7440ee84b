// Plays two games side by side that have the same records but different birds. Until the map is
// handed in, they must look the same, down to the style of each cell.
import random { Rng }
import extra/tui { Run }
import ./app { App, Dialog, WoodNumber }
import ./player { Player, down, first_map, first_walk_keys, left, right, up }
import ./season
import ./survey

data Twins { real: Player, other: Player, migrant_chance: F64, rng: Rng }

// A wood's number is enough to invent its birds again, so the other game's is different too. It has
// as many digits, to keep the layout.
fn Twins.new(wood: WoodNumber, migrant_chance: F64) -> Twins {
  (real, other) = (Player.of(App.new(wood)), Player.of(App.new(wood ^ 1)))
  var twins = Twins { real, other, migrant_chance, rng: random.new(wood) }
  twins.recast()
  twins.expect_alike()
  twins
}

fn Twins.recast(edit self) {
  @other.state.survey = survey.with_other_singers(@real.state.survey, @migrant_chance, edit @rng)
}

// Returns all that's on the screen, but for the wood's number.
fn view_of(edit learner: Player) -> List<List<Run>> {
  title = "wood {learner.state.number}"
  learner.frame()
    .runs()
    .map(row => row.map(run => { Run { ..run, text: run.text.replace(title, "wood") } }))
}

fn Twins.expect_alike(edit self) {
  (one, other) = (view_of(edit @real), view_of(edit @other))
  for index, row in one { expect row == other[index] }
}

fn Twins.press(edit self, key: Str) {
  stops = @real.state.survey.stops.size
  var desk = copy @other.state.desk
  _ = @real.press(key)
  _ = @other.press(key)

  // Each has heard its own birds, so the other's records have to be brought back into line.
  if @real.state.survey.stops.size > stops {
    @recast()
    desk.add_records(@other.state.survey.records[desk.records.size..])
    @other.state.desk = desk
  }

  expect @real.session.has_quit() == @other.session.has_quit()
  if @real.state.phase is :reviewing(_) {
    expect @other.state.phase is :reviewing(_)
  } else {
    @expect_alike()
  }
}

fn Twins.play(edit self, key: Str, times: Size = 1) {
  for _ in 0..times { @press(key) }
}

// Looks at each dialog over this screen, and at the notice in a small window.
fn Twins.look_around(self) {
  for dialog in Dialog.all {
    var trial = copy self
    (trial.real.state.dialog, trial.other.state.dialog) = (dialog, dialog)
    trial.expect_alike()
  }

  var cramped = copy self
  cramped.real.session.resize((79, 24))
  cramped.other.session.resize((79, 24))
  cramped.expect_alike()
}

fn Twins.try_each_key(self) {
  for key in player.all_keys() {
    var trial = copy self
    trial.press(key)
  }
}

fn migrants_records(learner: Player) -> List<Size> {
  marked = learner.review()
  marked.accounts.filter(account => not account.is_resident).flat_map(each => each.records).sorted()
}

test "nothing marks out a migrant's records, on the walk or at the desk" {
  set_time_limit(120s)
  are_all_migrants = each(false, true)
  var twins = Twins.new(36, if are_all_migrants { 1.0 } else { 0.0 })
  for key in first_walk_keys {
    twins.play(key)
    if key == " " { twins.look_around() }
  }

  twins.try_each_key()
  for _ in 0..season.mornings {
    twins.play("\r")
    twins.play("y")
  }

  for _ in 0..9 {
    twins.play("\t")
    twins.look_around()
  }

  twins.try_each_key()
  twins.play("x", times: 9)
  twins.play("\r")
  twins.try_each_key()
  twins.play("y")
  expect migrants_records(twins.real) == [1, 3, 6, 8]
  expect migrants_records(twins.other).size == if are_all_migrants { 9 } else { 0 }
}

test "nothing about a visit or a comparison marks out a migrant's records" {
  set_time_limit(120s)
  var twins = Twins.new(36, each(0.0, 1.0))
  for key in first_walk_keys { twins.play(key) }
  twins.play("t")
  for record, key in first_map.char_list() {
    while twins.real.desk().selected != record { twins.play("\t") }
    twins.play("{key}")
  }

  // Each stage has the keys that lead on to it, and something that it shows.
  for (keys, shown) in [
    ("\r", "the walks aren't over"),
    ("\tv", "Compare its territory"),
    ("b", "A and B over 4 stops"),
    ("t", "Both are in earshot here."),
    (" t", "A and B over"),
    ("r", "Placed "),
  ] {
    for key in keys.chars { twins.play("{key}") }
    expect twins.real.press("").contains(shown)
    twins.look_around()
    twins.try_each_key()
  }
}

// With only three letters, moves are often refused.
const desk_keys = [
  up,
  down,
  left,
  right,
  "\t",
  "a",
  "a",
  "b",
  "c",
  "x",
  "\x7f",
  "r",
  "w",
  "u",
  "s",
  "v",
  "\r",
]

// Sorts and compares at the desk, and goes back to the walk with whatever that leaves up.
fn Twins.visit_desk(edit self, edit rng: Rng) {
  @play("t")
  for _ in 0..rng.between(0, 10) { @play(desk_keys[rng.below(desk_keys.size)]) }
  for key in ["\t", "v", ["a", "b"][rng.below(2)]] { @play(key) }
  @look_around()
  @play("t")
}

test "until the map is handed in, no screen depends on who sang" (seed: u32) {
  set_time_limit(120s)
  var rng = random.new(seed)
  var twins = Twins.new(seed, [0.0, 0.3, 1.0][rng.below(3)])
  for morning in 1..=season.mornings {
    inward = if morning % 2 == 1 { right } else { left }
    for _ in 0..rng.between(0, 3) {
      twins.play([inward, inward, up, down][rng.below(4)], times: rng.between(0, 8))
      twins.play(" ", times: if rng.chance(0.1) { 12 } else { 1 })
      if rng.chance(0.3) { twins.visit_desk(edit rng) }
      twins.look_around()
    }

    if rng.chance(0.2) { twins.try_each_key() }
    twins.play("\r")
    if twins.real.state.dialog is :end_morning { twins.play("y") }
  }

  count = twins.real.desk().records.size
  twins.play("\t", times: count)
  for _ in 0..80 {
    twins.play(desk_keys[rng.below(desk_keys.size)])
    if twins.real.state.dialog is :hand_in { twins.play("n") }
    if rng.chance(0.25) { twins.look_around() }
  }

  // The rest of the records are set aside, to reach a map that's ready to hand in.
  while twins.real.desk().grouping.placements.has(:unplaced) {
    twins.play("\r")
    twins.play("x")
  }

  twins.look_around()
  twins.try_each_key()
}
