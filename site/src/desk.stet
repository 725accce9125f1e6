// The book that's open, as this browser has saved it, and the figures that every screen shares.
import storage
import ./rules/events
import ./rules/standing
import ./sample

live saved = storage.slot("book", sample.new_book(), area: :unsent)

pub live book = @saved.value
pub live piles = standing.sort_into_piles(@book)
pub live traced = events.traced(@book.cases)
pub live mysteries = events.mysteries(@book, @piles.unexplained)
