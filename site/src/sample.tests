import ./rules/events
import ./rules/standing

test "the sample has something of each kind to show" {
  book = new_book()
  piles = standing.sort_into_piles(book)
  expect piles.unexplained == [6, 7, 13] and piles.to_review == [10, 11, 12]
  expect events.traced(book.cases).map(it => it.cases.size) == [3, 1, 1, 1, 1, 1]
  expect events.mysteries(book, piles.unexplained).map(it => it.cases.size) == [2, 1]
}
