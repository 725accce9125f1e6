// A fortnight at an invented mine, which the page shows until the liaison starts her own book.
import time
import ./rules/book { Book }
import ./rules/clock { Minute, Span }
import ./rules/compass { Bearing, Metres, Place }
import ./rules/ranking
import ./rules/records { Activity, Home, HomeId, Report, Run }
import ./rules/replies
import ./rules/sounds { Sound }
import ./rules/wind { Reading, Wind }

pub const site_name = "Wombat Ridge Mine"

// Days count from Monday 23 November 2026, and a time such as 2130 is half past nine at night.
const first_day = time.Date { year: 2026, month: 11, day: 23 }
const weekdays = [0, 1, 2, 3, 4, 7, 8, 9, 10, 11]

// Where the wind came from on each day.
const winds = [300, 320, 20, 140, 150, 110, 250, 310, 200, 290, 35, 160, 120, 330]

pub fn new_book() -> Book {
  var book = Book()
  book.set_names(site_name, "Dana Whitlock")
  fill(edit book) catch _ { panic("the sample keeps the book's rules") }
  book
}

fn fill(edit book: Book) {
  add_operations(edit book)
  book.add_readings(List.filled_by(winds.size * 24, hour => reading(hour / 24, hour % 24)))
  add_reports(edit book)
}

fn at(day: Int, time_of_day: Int) -> Minute {
  clock.midnight(first_day) + day * clock.day + time_of_day / 100 * clock.hour + time_of_day % 100
}

fn span(day: Int, start: Int, end: Int) -> Span {
  Span { from: at(day, start), to: at(if end < start { day + 1 } else { day }, end) }
}

fn place(bearing: Bearing, metres: Metres) -> Place { Place { bearing, metres } }

// The wind wanders a little from hour to hour, and is strongest in the afternoon.
fn reading(day: Int, hour: Int) -> Reading {
  wander = (day * 5 + hour * 7) % 9 - 4
  from = (winds[day] + wander * 3).floor_mod(360)
  Reading {
    at: at(day, hour * 100),
    wind: Wind { from, speed: 20 - (hour - 15).abs() + wander / 2 },
  }
}

fn add_operations(edit book: Book) {
  blasting = Activity {
    name: "Blasting, east pit",
    place: place(105, 1300),
    sounds: [:thump, :rumble],
    reach: 9000,
  }

  log(edit book, blasting, [1, 3, 7, 8, 11].map(day => span(day, 1300 + day * 2, 1300 + day * 2)))

  dozer = Activity {
    name: "Dozer, north dump",
    place: place(20, 2000),
    sounds: [:clatter, :beeps],
    reach: 5000,
  }

  log(edit book, dozer, [0, 1, 2, 7, 8, 9, 10].map(day => span(day, 2100, 400)))

  trucks = Activity {
    name: "Haul trucks, south ramp",
    place: place(160, 1500),
    sounds: [:rumble, :beeps],
    reach: 5000,
  }

  log(edit book, trucks, weekdays.flat_map(day => [span(day, 630, 1730), span(day, 1830, 530)]))

  plant = Activity { name: "Coal wash plant", place: place(250, 1500), sounds: [:hum], reach: 5000 }
  log(edit book, plant, weekdays.map(day => span(day, 1800, 600)))

  trains = Activity {
    name: "Train loading",
    place: place(212, 2200),
    sounds: [:clatter, :rumble],
    reach: 3500,
  }

  log(edit book, trains, [0, 2, 4, 6, 8, 11, 12].map(day => span(day, 410, 540)))

  excavator = Activity {
    name: "Excavator, west pit",
    place: place(315, 1300),
    sounds: [:thump, :clatter, :beeps],
    reach: 3500,
  }

  log(edit book, excavator, weekdays.map(day => span(day, 1400, 2315)))

  drill = Activity {
    name: "Drill rig, east pit",
    place: place(60, 800),
    sounds: [:hum],
    reach: 2500,
  }

  log(edit book, drill, weekdays.map(day => span(day, 700, 1200)))
}

fn log(edit book: Book, activity: Activity, spans: [Span]) {
  id = book.save_activity(none, activity)
  for logged in spans { book.save_run(none, Run { activity: id, span: logged }) }
}

table Neighbour | resident: Str    | address: Str                 | bearing: Bearing | metres: Metres {
  margaret      | "Margaret Doyle" | "14 Stringybark Road"        | 135              | 3500
  tom           | "Tom Nguyen"     | "220 Quarry Lane"            | 72               | 3300
  priya         | "Priya Raman"    | "8 Creek Street"             | 168              | 4200
  col           | "Col Hartley"    | "Glenrowan, Back Creek Road" | 272              | 3700
  jess          | "Jess Kovac"     | "3 Siding Road"              | 212              | 3700
  alan          | "Alan Petrie"    | "51 Ridge Road"              | 338              | 3800
}

table Call | from: Neighbour | sound: Sound | day: Int | start: Int | end: Int | words: Str {
  china    | :margaret       | :thump       | 1        | 1230       | 1330     | "One big thump. The china rattled in the cabinet."
  horses   | :tom            | :thump       | 1        | 1245       | 1315     | "A boom just after lunch that spooked the horses."
  floor    | :priya          | :rumble      | 1        | 1200       | 1800     | "A rumble through the floor, some time in the afternoon."
  tracks   | :alan           | :clatter     | 1        | 2200       | 600      | "Tracks clanking back and forth half the night."
  felt     | :col            | :hum         | 3        | 2200       | 600      | "A low hum that you feel more than hear."
  wagons   | :jess           | :clatter     | 4        | 430        | 530      | "Wagons clanging before it was even light."
  thuds    | :margaret       | :thump       | 6        | 130        | 230      | "Two heavy thuds woke me, around two in the morning."
  skip     | :priya          | :thump       | 6        | 200        | 230      | "A bang like a skip being dropped. The dog went off."
  shut     | :alan           | :beeps       | 8        | 2230       | 2330     | "Reversing beeps, clear as anything, with the window shut."
  windows  | :margaret       | :thump       | 8        | 1300       | 1330     | "Another blast, I think. The windows shook."
  drone    | :col            | :hum         | 9        | 2200       | 600      | "That drone is back. It went on most of the night."
  train    | :jess           | :rumble      | 8        | 400        | 600      | "A long rumble, five-ish. Could have been trucks or the train."
  baby     | :tom            | :beeps       | 10       | 2230       | 2330     | "Beep, beep, beep, about eleven at night. It woke the baby twice."
  sunday   | :col            | :hum         | 13       | 1800       | 2200     | "Humming all Sunday evening. I thought you didn't work Sundays?"
}

// The liaison has confirmed the best candidate for each of her earlier calls that has one.
const calls_reviewed = 10
const calls_answered = 7

fn add_reports(edit book: Book) {
  homes = Neighbour.all.map(it => {
    home = Home { resident: it.resident, address: it.address, place: place(it.bearing, it.metres) }
    book.save_home(none, home)
  })

  for call in Call.all {
    window = span(call.day, call.start, call.end)
    report = Report { home: homes[Int(call.from)], window, sound: call.sound, words: call.words }
    position = book.add_report(report)
    best = ranking.candidates(book, report).first()?.id
    if position < calls_reviewed and best is some(run) { book.confirm(position, run) }
    if position < calls_answered {
      book.mark_sent(position, replies.draft(book, book.cases[position]))
    }
  }
}
