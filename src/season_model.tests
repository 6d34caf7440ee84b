// Plays drawn seasons of walks and visits to the desk, beside a slow model of her map and of what
// she's comparing.
import random { Rng }
import ./app { App }
import ./fixtures
import ./grid { Square }
import ./grouping { Letter, Placement, letter_name }
import ./player { Player, down, left, right, up }
import ./screen_reader { comparison_row }
import ./season
import ./survey { Record, Stop }

data Model {
  records: List<Record> = [],
  stops: List<Stop> = [],
  map: List<Placement> = [],
  earlier_maps: List<List<Placement>> = [],
  compared: (Letter, Letter)? = none,
  // This is the w or v that's waiting for a letter.
  waiting: Text? = none,
}

fn Model.members(self, placement: Placement) -> List<Record> {
  var members = List<Record>()
  for index, record in @records {
    if @map[index] == placement { members.push(record) }
  }

  members
}

fn Model.sang(self, placement: Placement, stop: Stop) -> Bool {
  @members(placement).any(record => record.time == stop.time)
}

fn is_within_meters(meters: Int, one: Square, other: Square) -> Bool {
  (east, south) = (20 * (one.x - other.x), 20 * (one.y - other.y))
  east * east + south * south <= meters * meters
}

fn Model.in_earshot(self, letter: Letter, square: Square) -> Bool {
  @members(:territory(letter)).all(record => is_within_meters(140, record.plotted, square))
}

fn Model.covers(self, stop: Stop, letter: Letter) -> Bool {
  @in_earshot(letter, stop.place) or @sang(:territory(letter), stop)
}

fn Model.comparison(self) -> Text? {
  (first, second) = try @compared
  (a, b) = (letter_name(first), letter_name(second))
  heard = @stops
    .filter(stop => @covers(stop, first) and @covers(stop, second))
    .map(stop => (@sang(:territory(first), stop), @sang(:territory(second), stop), stop))
    .filter(((one, other, stop)) => (one and other) or not @sang(:unplaced, stop))
    .map(((one, other, _)) => (one, other))

  if heard.is_empty() { return "{a} and {b}: no stops to go by." }
  counts = [(true, true), (true, false), (false, true), (false, false)].map(
    kind => heard.count(each => each == kind)
  )
  "{a} and {b} over {heard.size} stop{if heard.size == 1 { "" } else { "s" }}: at once {counts[0]}, "
    + "only {a} {counts[1]}, only {b} {counts[2]}, neither {counts[3]}."
}

fn Model.is_spot(self, square: Square) -> Bool {
  @compared is some((first, second)) and @in_earshot(first, square) and @in_earshot(second, square)
}

fn Model.move(edit self, selected: Size, target: Placement, is_whole: Bool) {
  var next = copy @map
  for index, placement in @map {
    if index == selected or (is_whole and placement == @map[selected]) { next[index] = target }
  }

  joined = Model { records: @records, map: next }.members(target)
  is_refused =
    target is :territory(_) and Set.of(joined.map(record => record.time)).size < joined.size
  if is_refused or next == @map { return }
  @earlier_maps.push(@map)
  @map = next
}

fn Model.territories_near(self, record: Record) -> List<Placement> {
  Set.of(@map.filter(placement => placement is :territory(_))).keys().filter(territory => {
    @members(territory).any(member => is_within_meters(40, member.plotted, record.plotted))
  })
}

fn Model.place_near(edit self) {
  var wished = copy @map
  for index, record in @records {
    if @map[index] is :unplaced and @territories_near(record) is [only] { wished[index] = only }
  }

  // No territory may come to have two records from one stop.
  var next = copy @map
  for index, record in @records {
    joined = Model { records: @records, map: wished }.members(wished[index])
    if joined.count(member => member.time == record.time) == 1 { next[index] = wished[index] }
  }

  if next == @map { return }
  @earlier_maps.push(@map)
  @map = next
}

fn Model.press_at_desk(edit self, key: Str, selected: Size) {
  (waiting, own) = (@waiting, @map[selected])
  @waiting = none
  match key {
    "a" | "b" | "c" => {
      letter: Letter = Int(u8(key[0]) - 'a')
      if waiting != "v" {
        @move(selected, :territory(letter), waiting == "w")
      } else if own is :territory(first) and first != letter {
        @compared = (first, letter)
      }
    }
    "x" => @move(selected, :aside, waiting == "w")
    "\x7f" => @move(selected, :unplaced, waiting == "w")
    "r" => @place_near()
    "u" => if @earlier_maps.pop() is some(map) {
      @map = map + List.filled(@map.size - map.size, Placement.unplaced)
    } else if waiting == "w" {
      @waiting = "w"
    }
    "w" => if own is :territory(_) and waiting != "w" { @waiting = "w" }
    "v" => {
      @compared = none
      @waiting = "v"
    }
    else => {}
  }

  if @compared is some((first, second))
      and (@members(:territory(first)).is_empty() or @members(:territory(second)).is_empty()) {
    @compared = none
  }
}

// `walker` takes the same walks as `learner`, but never goes to the desk.
data Game { learner: Player, walker: Player, model: Model = Model {}, seen: Size = 0, rng: Rng }

fn Game.check(self, screen: Str) {
  (state, undisturbed) = (@learner.state, @walker.state.survey)
  expect state.survey.records == undisturbed.records and state.survey.stops == undisturbed.stops
  expect state.survey.now == undisturbed.now and state.survey.walker == undisturbed.walker
  expect state.desk.grouping.placements == @model.map
  expect not screen.contains("…")

  caption = screen.lines()[comparison_row]
  expect if @model.comparison() is some(text) {
    caption.contains(text)
  } else {
    not caption.contains(" and ")
  }
}

fn Game.walk(edit self, keys: Str) {
  _ = @walker.press(keys)
  screen = @learner.press(keys)
  walks = @walker.state.survey
  @model.map.grow_by(walks.records.size - @model.map.size, :unplaced)
  (@model.records, @model.stops) = (walks.records, walks.stops)
  @check(screen)

  count = Set.of(@model.map.filter(placement => placement is :territory(_))).size
  expect screen.contains("Count: {count}  Unplaced: {@model.members(:unplaced).size} ")

  spots = grid.all_squares().filter(square => @model.is_spot(square))
  is_comparing = @model.compared is not none
  expect screen.contains("Both are in earshot here.") == spots.has(walks.walker)
  expect screen.contains("No spot has both in earshot.") == (is_comparing and spots.is_empty())

  // Only a spot is blue, whatever is drawn on it.
  shown = @learner.shown_map()
  square = Square { x: @rng.below(grid.columns), y: @rng.below(grid.rows) }
  for each in spots.first_items(2) + spots.last_items(2) + [square] {
    expect (shown.style_at(each).background is :numbered(17 | 19)) == spots.has(each)
  }
}

// With only three letters, moves are often refused.
const desk_keys = [
  "a", "a", "b", "b", "c", "x", "\x7f", "\t", "\t", "r", "r", "u", "w", "v", "va", "vb", "vc", "\r",
  "\x1b", "w\x1b",
]

fn Game.visit_desk(edit self) {
  @check(@learner.press("t"))
  if @seen < @model.records.size { expect @learner.desk().selected == @seen }
  @seen = @model.records.size
  for _ in 0..@rng.between(0, 16) {
    for key in desk_keys[@rng.below(desk_keys.size)].chars {
      (unplaced, was_selected) = (@model.members(:unplaced).size, @learner.desk().selected)
      if was_selected is some(selected) { @model.press_at_desk("{key}", selected) }
      screen = @learner.press("{key}")
      @check(screen)
      expect screen.contains("Move its whole territory") == (@model.waiting == "w")
      if key == '\r' { expect screen.contains("Not yet: the walks aren't over.") }
      if key == 'r' {
        left_over = @model.members(:unplaced).size
        report = "Placed {unplaced - left_over}, and left {left_over} for you."
        expect screen.contains(if unplaced == 0 { "Nothing to place." } else { report })
        expect @learner.desk().selected == (@model.map.find(:unplaced) else was_selected)
      }
    }
  }

  @expect_comparison_foretells_join()
  @expect_letter_after_v_moves_nothing()
  @check(@learner.press("t"))
  @model.waiting = none
}

// This goes by what the desk does, and not by the model.
fn Game.expect_comparison_foretells_join(self) {
  (first, second) = @learner.desk().compared else return
  var trial = copy @learner
  screen = trial.press("")
  looks_like_one = screen.contains("at once 0,") or screen.contains("no stops to go by")
  member = trial.desk().grouping.records_in(:territory(first))[0]

  // Tab cancels any w that's waiting.
  _ = trial.press("\t")
  _ = trial.press_on(member, "w{letter_name(second)}")
  expect trial.desk().grouping.records_in(:territory(first)).is_empty() == looks_like_one
}

// So does this, wherever her keys have left her.
fn Game.expect_letter_after_v_moves_nothing(edit self) {
  keys = ["v", "V"][@rng.below(2)] + "{letter_name(@rng.below(grouping.letter_count))}"
  var trial = copy @learner
  _ = trial.press(if @rng.chance(0.5) { keys } else { keys.lower_ascii() })
  expect trial.desk().grouping == @learner.desk().grouping
}

test "all season, her map and her comparison are as the model has them" (seed: u32) {
  set_time_limit(120s)
  (learner, walker) = (Player.of(App.new(seed)), Player.of(App.new(seed)))
  var game = Game { learner, walker, rng: random.new(seed) }
  for morning in 1..=season.mornings {
    inward = if morning % 2 == 1 { right } else { left }
    game.walk(inward.repeat(game.rng.between(4, 14)))
    for _ in 0..game.rng.between(0, 3) {
      game.walk([left, right, up, down][game.rng.below(4)].repeat(game.rng.between(0, 4)) + " ")
      if game.rng.chance(0.5) { game.visit_desk() }
    }

    if morning < season.mornings { game.walk("\ry") }
  }

  game.check(game.learner.press("\ry"))
  expect game.learner.press("\ry").contains("The real territories")
    == not game.model.map.has(:unplaced)
}

// These records are crowded together, so most are near a territory and many have a rival there.
test "on a crowded map, r does as the model does, and one u takes it back" (seed: u32) {
  var rng = random.new(seed)
  records = List.filled_by(rng.between(1, 24), _ => Record {
    time: season.Time { morning: rng.between(1, 3), minute: 10 * rng.below(3) },
    heard_from: Square { x: 0, y: 0 },
    plotted: Square { x: rng.below(8), y: rng.below(5) },
  })

  var work = fixtures.desk_of(records)
  for _ in 0..rng.between(0, 8) {
    work.select_in_order(i8(rng.below(24)))
    work.place(if rng.chance(0.2) { :aside } else { :territory(rng.below(3)) })
  }

  before = copy work.grouping
  var model = Model { records, map: before.placements }
  model.place_near()
  work.place_near()
  expect work.grouping.placements == model.map
  if work.grouping != before { work.undo() }
  expect work.grouping == before
}
