expect likeness(:beeps, [:clatter, :beeps]) == :same
expect likeness(:hum, [:rumble, :beeps]) == :similar
expect likeness(:hum, [:thump]) == :different
expect likeness(:other, [:thump]) == :unknown and likeness(:hum, []) == :unknown

expect suggested_by("Two big THUDS, then a rumble") == :thump
expect suggested_by("that “reversing” noise again") == :beeps
expect suggested_by("A low hum.") == :hum
expect suggested_by("A humid night, and something woke us") is none
