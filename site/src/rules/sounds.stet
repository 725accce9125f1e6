// The kinds of sound that residents report, and how easily one is taken for another.

pub table Sound | label: Str    | in_a_sentence: Str {
  thump         | "Thump"       | "a thump"
  hum           | "Hum"         | "a hum"
  beeps         | "Beeps"       | "beeping"
  rumble        | "Rumble"      | "a rumble"
  clatter       | "Clatter"     | "clattering"
  other         | "Other noise" | "a noise"
}

// How a sound that was heard compares with those that an activity makes.
pub type Likeness = same | similar | unknown | different

// High notes fade first, so from far off a rumble can pass for a hum, and a clatter for a thump.
table are_confused(a: Sound, b: Sound) -> Bool {
  :rumble        | :hum or :thump => true
  :hum or :thump | :rumble        => true
  :clatter       | :thump         => true
  :thump         | :clatter       => true
  _              | _              => false
}

claim every a: Sound {
  every b: Sound { are_confused(a, b) == are_confused(b, a) }
}

// The pairs that README.md calls similar.
spec fn could_pass_for(a: Sound, b: Sound) -> Bool {
  pairs: [(Sound, Sound)] = [(:hum, :rumble), (:rumble, :thump), (:thump, :clatter)]
  pairs.has((a, b)) or pairs.has((b, a))
}

pub fn likeness(heard: Sound, made: [Sound]) -> Likeness {
  // A resident who can't describe a noise rules nothing out.
  claim if heard == :other or made.has(heard) { result != :different }
  claim (result == :same) == (heard != :other and made.has(heard))
  claim (result == :unknown) == (heard == :other or made.is_empty())
  claim (result == :similar)
    == (not made.has(heard) and any sound in made { could_pass_for(sound, heard) })

  if heard == :other or made.is_empty() { return :unknown }
  if made.has(heard) { return :same }
  if made.any(sound => are_confused(heard, sound)) { :similar } else { :different }
}

// Each is the start of a word, so "thud" also finds "thuds" and "thudding".
const stems: List<(Sound, Text)> = [
  (:thump, "thump thud boom bang blast explo"),
  (:hum, "humm dron buzz whin whir throb"),
  (:beeps, "beep bleep revers alarm quack squawk horn siren"),
  (:rumble, "rumbl roar growl revv engine"),
  (:clatter, "clatter clank clang clack scrap squeal grind"),
]

fn sound_of_word(word: Str) -> Sound? {
  // As a stem, "hum" would also find "humid".
  if word is "hum" | "hums" { return :hum }

  for (sound, starts) in stems {
    if starts.split(' ').any(start => word.starts_with(start)) { return sound }
  }

  none
}

// The first sound that a resident's own words name. It's a suggestion, which the liaison can
// change.
pub fn suggested_by(words: Str) -> Sound? {
  var letters = ""
  for byte in words.lower_ascii().bytes {
    letters.push(if byte is 'a'..='z' { byte } else { ' ' })
  }

  for word in letters.split(' ') {
    if sound_of_word(word) is some(sound) { return sound }
  }

  none
}
