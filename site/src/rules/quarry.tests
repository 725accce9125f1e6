// A small site whose answers are easy to work out by hand. Ann lives 3 km south of its centre and
// Bo 4 km east. The dozer is at the centre, the trucks 1 km south of it and the blasts 1 km north.
import ./book { Book }
import ./clock { Span }
import ./compass { Bearing, Metres, Place }
import ./helpers { span }
import ./records { Activity, ActivityId, Home, HomeId, Reach, Report, Run, RunId }
import ./sounds { Sound }

pub const ann = HomeId(1)
pub const bo = HomeId(2)
pub const dozer = ActivityId(3)
pub const trucks = ActivityId(4)
pub const blasting = ActivityId(5)
pub const dozer_night = RunId(6)
pub const trucks_evening = RunId(7)
pub const first_blast = RunId(8)
pub const second_blast = RunId(9)

fn place(bearing: Bearing, metres: Metres) -> Place { Place { bearing, metres } }

fn work(name: Str, at: Place, sounds: List<Sound>, reach: Reach) -> Activity {
  Activity { name, place: at, sounds, reach }
}

pub fn with_no_log() -> Book {
  var book = Book()
  book.set_names("Test Quarry", "Kim")
  book.save_home(none, Home { resident: "Ann", address: "1 South Rd", place: place(180, 3000) })
  book.save_home(none, Home { resident: "Bo", address: "2 East Rd", place: place(90, 4000) })
  book.save_activity(none, work("Dozer", place(0, 0), [:clatter, :beeps], 5000))
  book.save_activity(none, work("Trucks", place(180, 1000), [:rumble, :beeps], 5000))
  book.save_activity(none, work("Blast", place(0, 1000), [:thump], 10_000))
  book
}

pub fn new_book() -> Book {
  var book = with_no_log()
  book.save_run(none, Run { activity: dozer, span: span(1, "22:00", "04:00") })
  book.save_run(none, Run { activity: trucks, span: span(1, "18:00", "22:20") })
  book.save_run(none, Run { activity: blasting, span: span(2, "12:00", "12:00") })
  book.save_run(none, Run { activity: blasting, span: span(3, "12:00", "12:00") })
  book
}

pub fn heard(home: HomeId, sound: Sound, window: Span) -> Report { Report { home, window, sound } }
