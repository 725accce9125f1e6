expect Scale.fitting([]) == Scale { km_per_ring: 1, rings: 2 }
expect Scale.fitting([Place { bearing: 0, metres: 5001 }]) == Scale { km_per_ring: 2, rings: 3 }

test "every place is drawn inside the last ring" (places: List<Place>) {
  scale = Scale.fitting(places)
  for place in places {
    expect scale.point(place).x.hypot(scale.point(place).y) <= radius + 0.1
  }
}
