// The state of the program, and how it moves on. This module knows nothing about the screen.
import ./desk { Desk }
import ./grouping { adds_only_unplaced }
import ./review { Review }
import ./survey { Heading, Survey }

// The same number always gives the same wood.
pub type WoodNumber = u32

// She's `visiting` the desk in the middle of a walk, and `at_last_desk` once the walks are over.
pub type Phase = walking | visiting | at_last_desk | reviewing(Review)

pub type Dialog = help | quit | end_morning | hand_in | new_wood

pub data App {
  number: WoodNumber,
  survey: Survey,
  desk: Desk = Desk.new(),
  phase: Phase = :walking,
  dialog: Dialog? = none,
  shows_close_pairs: Bool = false,
}

// What she sorts, and what's then reviewed, are the records of her own walks.
pub spec fn App.is_in_step(self) -> Bool {
  @desk.records == @survey.records
    and if @phase is :reviewing(marked) { marked.records == @survey.records }
}

pub fn App.new(number: WoodNumber) -> App {
  claim result.phase is :walking and result.is_in_step()

  App { number, survey: Survey.new(number) }
}

// Any number will do for a wood, but a short one is easier to pass on to a friend.
pub fn random_wood_number() -> WoodNumber { u32(1 + Random.below(9999)) }

pub fn App.step(edit self, heading: Heading) {
  if @survey.has_time() { @survey.step(heading) }
}

pub fn App.listen(edit self) {
  claim if (old self).is_in_step() and @phase is :walking { @is_in_step() }
  claim adds_only_unplaced((old @desk).grouping.placements, @desk.grouping.placements)

  if not @survey.has_time() { return }
  known = @survey.records.size
  @survey.listen()
  @desk.add_records(@survey.records[known..])
}

pub fn App.visit_desk(edit self) {
  @phase = :visiting
  @desk.visit()
}

pub fn App.resume_walk(edit self) {
  @phase = :walking
  @desk.clear_notice()
}

// Asks first if there's still time for a stop.
pub fn App.try_end_morning(edit self) {
  if @survey.has_time() { @dialog = :end_morning } else { @end_morning() }
}

pub fn App.end_morning(edit self) {
  claim @survey.records == (old @survey).records
  claim @desk.records == (old @desk).records and @desk.grouping == (old @desk).grouping
  claim if (old @survey).is_last_morning() {
    @phase is :at_last_desk
  } else {
    identical(@phase, old @phase)
  }

  if @survey.is_last_morning() {
    @phase = :at_last_desk
    @desk.open_after_walks()
  } else {
    @survey.next_morning()
  }
}

// Asks first, or else says why the map can't be handed in yet.
pub fn App.try_hand_in(edit self) {
  claim @dialog
    == if @phase is :at_last_desk and not @desk.grouping.placements.has(:unplaced) {
      :hand_in
    } else {
      old @dialog
    }

  match @phase {
    :visiting => @desk.refuse_as_too_early()
    :at_last_desk if @desk.grouping.is_finished() => {
      @desk.clear_notice()
      @dialog = :hand_in
    }
    :at_last_desk => @desk.refuse_as_unfinished()
    :walking | :reviewing(_) => {}
  }
}

pub fn App.hand_in(edit self) {
  // The review opens exactly when each record has been placed, and is of the map on the desk.
  claim match old @phase {
    :at_last_desk if (old @desk).grouping.placements.has(:unplaced) => @phase is :at_last_desk
    :at_last_desk => @phase is :reviewing(marked) and marked.map == (old @desk).grouping
    else => identical(@phase, old @phase)
  }

  claim if (old self).is_in_step() { @is_in_step() }
  claim identical(@survey, old @survey)

  if @phase is :at_last_desk and @desk.grouping.hand_in() is some(answer) {
    @phase = :reviewing(Review.new(@survey, answer))
  }
}

// Returns true if there's no work to lose, and otherwise asks first.
pub fn App.try_quit(edit self) -> Bool {
  if @survey.stops.is_empty() and @phase is not :reviewing(_) { return true }
  @dialog = :quit
  false
}
