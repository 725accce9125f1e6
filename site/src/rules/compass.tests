test "a bearing is taken from the viewpoint" {
  north = Place { bearing: 0, metres: 3000 }
  east = Place { bearing: 90, metres: 4000 }
  expect north.seen_from(east) == Place { bearing: 307, metres: 5000 }
  expect east.seen_from(north) == Place { bearing: 127, metres: 5000 }
  expect north.seen_from(east).summary() == "5.0 km NW"
  expect east.seen_from(east).metres == 0
}

test "each point of the compass reads back" {
  for point in points {
    expect point_name(read_bearing(point) else panic("unread")) == point
  }
}

expect point_name(11) == "N" and point_name(12) == "NNE" and point_name(349) == "N"
expect read_bearing("sw") == 225 and read_bearing("360") == 0 and read_bearing("47.6") == 48
expect read_bearing("361") is none and read_bearing("-5") is none and read_bearing("up") is none
expect km_text(1949) == "1.9 km" and km_text(1950) == "2.0 km"
expect in_words(338) == "north" and in_words(337) == "north-west" and in_words(113) == "south-east"
