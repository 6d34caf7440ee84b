// The order of the review's pages, and turning from one to the next.
part of review

// Returns the birds that have a page, with the worst mistakes first. A migrant that was never heard
// has none.
pub fn Review.birds(self) -> List<Size> {
  claim every bird in result { bird < @accounts.size }

  // No mistake goes without a page.
  claim every bird, account in @accounts {
    if account.verdict().is_mistake { result.has(bird) }
  }

  var listed = List<Size>()
  for bird, account in @accounts {
    invariant every done in 0..bird {
      if @accounts[done].verdict().is_mistake { listed.has(done) }
    }

    prove if not account.strays.is_empty() { account.records.has(account.strays[0]) }

    prove if not account.territories.is_empty() { not account.records.is_empty() } by {
      prove account.territories.has(account.territories[0])
    }

    if account.is_resident or not account.records.is_empty() { listed.push(bird) }
  }

  listed.sorted_by(bird => Int(@accounts[bird].verdict()))
}

// Returns none on the overview.
pub fn Review.current_bird(self) -> Size? {
  if @page == 0 { none } else { @birds()[@page - 1] }
}

pub fn Review.turn_page(edit self, step: i8) {
  @page = (@page + Int(step)).floor_mod(@birds().size + 1)
  @row = 0
}
