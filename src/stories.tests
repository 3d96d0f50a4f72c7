import ../share/park { Site }

const map = Park {
  sites: [
    Site { place: :region(1), name: "Aus" },
    Site { place: :region(2), name: "Klein Namutoni" },
    Site { place: :region(3), name: "???" },
  ],
}

test "a place is noticed whatever its case, accents and punctuation" {
  expect place_named_in(map, each("AUS", "Near Aus’s edge.", "(at áus)")) == "Aus"
  expect place_named_in(map, each("klein-namutoni!", "At Klein\n  Namutoni")) == "Klein Namutoni"
}

test "a name inside another word isn't a place" {
  expect place_named_in(map, each("", "She paused, because of an Australian. Why???")) is none
}
