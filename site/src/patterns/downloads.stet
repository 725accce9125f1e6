import browser
import ./chosen

// Without this at its start, Excel doesn't read a file as UTF-8, and garbles a letter such as é.
const byte_order_mark = "\u{feff}"

// The file is named for what it holds, and for the period that Patterns is showing.
pub fn offer_csv(stem: Str, text: Str) {
  Files.download(File(["{byte_order_mark}{text}"], chosen.period.csv_name(stem)))
}
