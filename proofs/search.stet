// Lemmas for taking back an answer.
part of search

// What a search has been told decides its candidates, and so all of it.
pub proof fn Search.is_the_same_as(self, earlier: Search) {
  require @is_ahead_of(earlier, 0)
  claim identical(self, earlier)

  same_members_sorted(@remaining, earlier.remaining, (a, b) => a < b)
}
