// Each page's list, beside its words.
import extra/term_ui as ui
import ./app { App }
import ./explain { bird_name }
import ./fixtures { random_game, random_review, review_of_mixed_migrants }
import ./page_reader { rows, words }
import ./player { Player, right }
import ./screen_reader { ShownMap, title_row }

fn records_named_in(said: Str) -> List<Size> {
  said.words().filter_map(word => {
    digits = try word.trim_chars(ascii_set(".,()")).strip_prefix("#")
    Size.of((digits.to_int() else panic("# begins a record's number")) - 1)
  })
}

test "each record that a page names can be selected, in its list and on its map" (seed: u32) {
  set_time_limit(120s)
  var marked = each(random_review(seed), review_of_mixed_migrants(seed))
  var learner = Player.of(App.new(seed))
  for bird in marked.birds() {
    marked.turn_page(1)
    trail = marked.trail(bird)
    for record in records_named_in(explain.verdict(marked, bird)) {
      expect trail.count(each => each == record) == 1
      marked.row = trail.find(record) else panic("it's in the list")
      learner.state.phase = :reviewing(marked)
      frame = learner.frame()
      expect ui.highlighted_text(frame).contains("#{record + 1} ")
      expect ShownMap(frame).is_highlighted(marked.records[record].plotted)
    }
  }
}

test "each page shows its words whole, and a row for each record behind it" (seed: u32) {
  set_time_limit(120s)
  marked = each(random_game(seed), review_of_mixed_migrants(seed))
  var learner = Player.reviewing(marked, wood: seed)
  overview = learner.press("")
  expect words(edit learner).starts_with(explain.summary(marked))
  for bird in marked.birds() {
    (name, account) = (bird_name(marked, bird), marked.accounts[bird])
    extra = account.territories.size - if account.is_resident { 1 } else { 0 }
    change = if extra > 0 { "+{extra}" } else if extra < 0 { "{extra}" } else { "" }
    expect overview.contains(
      "{name.pad_end(10)}{account.verdict().label.pad_end(10)}{change.pad_start(3)}"
    )

    expect learner.press(right).lines()[title_row].contains("{name}: {account.verdict().label}")
    expect words(edit learner) == explain.verdict(marked, bird)
    expect rows(edit learner) == marked.trail(bird).map(record => {
      sign = if marked.map.placements[record] is :territory(letter) {
        grouping.letter_name(letter)
      } else {
        'x'
      }

      "{sign}{marked.records[record].time.morning} #{record + 1} {bird_name(marked, marked.songs[record].bird)}"
    })
  }
}
