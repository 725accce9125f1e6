// The book that's open, and the figures that every screen shares. Screens read these, and change
// the book through desk/changes.stet.
import ./desk/saving
import ./rules/events
import ./rules/standing

pub live book = saving.book
pub live piles = standing.sort_into_piles(@book)
pub live traced = events.traced(@book.cases)
pub live mysteries = events.mysteries(@book, @piles.unexplained)
