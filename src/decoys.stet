// The records that made a migrant's territory look like a resident's.
part of review

// A decoy is in a territory that stands for a migrant, and is from another morning than its visit.
pub spec fn Review.is_decoy(self, bird: Size, record: Size) -> Bool {
  @wood.birds.get(bird)?.habit is some(:migrant(visit))
    and @map.placements.get(record) is some(:territory(letter))
    and @stands_for(letter, bird)
    and @records[record].time.morning != visit
}

// Returns the decoys in a bird's territories, in order.
pub fn Review.decoys(self, bird: Size) -> List<Size> {
  require bird < @accounts.size

  claim every record: Size { result.has(record) == @is_decoy(bird, record) }
  claim accounts.rises(result)

  :migrant(visit) = @wood.birds[bird].habit else return []
  var found = List<Size>()
  for record, placement in @map.placements {
    :territory(letter) = placement else continue
    if @accounts[bird].territories.has(letter) and @records[record].time.morning != visit {
      found.push(record)
    }
  }

  found
}
