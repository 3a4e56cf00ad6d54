// The arithmetic of pages and turns, for the claims about how long news can wait in a scale. The
// program calls none of this.
part of scale

spec fn page_of(id: Id) -> Int { (id - 1) / 16 }

// How many wakes it takes to call each neighbor about each page.
spec fn Setup.round(self) -> Int { @neighbors.size * @pages() }

spec fn Setup.pages(self) -> Int { page_of(@yard_size) + 1 }

// At this wake, the scale calls this neighbor about this page.
spec fn Setup.is_turn_of(self, wake: Int, neighbor: Id, page: Int) -> Bool {
  @neighbors.size > 0
    and wake >= 0
    and neighbor == @neighbors[wake % @neighbors.size]
    and page == (wake / @neighbors.size + wake % @neighbors.size) % @pages()
}

// The first wake after `wake` at which this page goes to the neighbor in this position.
spec fn Setup.next_turn(self, wake: Int, position: Int, page: Int) -> Int {
  require wake >= 0, 0 <= position < @neighbors.size, 0 <= page < @pages()
  claim wake < result <= wake + @round()
  claim @is_turn_of(result, @neighbors[position], page)

  // The turn has the same place in every round, and this round's may be over.
  pass = (page - position).floor_mod(@pages())
  place = pass * @neighbors.size + position
  rounds = wake / @round() + if place > wake % @round() { 0 } else { 1 }

  // `is_turn_of` divides the result by the number of neighbors, and the prover needs to be shown
  // the quotient and the remainder. The remainder gives the neighbor.
  prove (rounds * @round() + place) / @neighbors.size == rounds * @pages() + pass
  prove (rounds * @round() + place) % @neighbors.size == position

  // Their sum gives the page. The pass was chosen for that, and whole rounds don't change it.
  prove (pass + position) % @pages() == page
  prove (rounds * @pages() + pass + position) % @pages() == page
  rounds * @round() + place
}

// The first wake after `wake` at which this page goes to anyone. That's in the next pass through
// the neighbors, if it isn't in this one.
spec fn Setup.next_turn_of_page(self, wake: Int, page: Int) -> Int {
  require wake >= 0, 0 <= page < @pages() <= @neighbors.size
  claim wake < result <= wake + 2 * @pages()
  claim @is_turn_of(result, @neighbors[result % @neighbors.size], page)

  pass = (wake + 1) / @neighbors.size
  position = (wake + 1) % @neighbors.size
  ahead = (page - pass - position).floor_mod(@pages())
  if position + ahead < @neighbors.size { return pass * @neighbors.size + position + ahead }
  (pass + 1) * @neighbors.size + (page - pass - 1).floor_mod(@pages())
}
