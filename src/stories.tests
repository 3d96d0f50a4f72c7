import ../share/park { PlaceName, Site }

const map = Park {
  sites: [
    Site { place: :region(1), name: "Aus" },
    Site { place: :region(2), name: "Klein Namutoni" },
    Site { place: :region(3), name: "???" },
  ],
}

test "a place is noticed whatever its case, accents and punctuation" {
  expect place_named_in(map, each("AUS", "Near Aus’s edge.", "(at áus)")) == "Aus"
  expect place_named_in(map, each("klein-namutoni!", "At Klein\n  Namutoni")) == "Klein Namutoni"
}

test "a name inside another word isn't a place" {
  expect place_named_in(map, each("", "She paused, because of an Australian. Why???")) is none
}

test "a place is noticed without its apostrophe, its space or its click" {
  cases: List<(PlaceName, Text)> = [
    ("Fischer's Pan", "Drinking at Fischers Pan."),
    ("Leeus Dam", "Drinking at Leeu’s Dam."),
    ("Twee Palms", "Drinking at Tweepalms."),
    ("Nuamses", "Drinking at ǂNuamses."),
    ("ǁKhoadi", "Drinking at //Khoadi."),
  ]

  for (name, story) in cases { expect place_named_in(map_of(name), story) == name }
}

fn map_of(name: PlaceName) -> Park { Park { sites: [Site { place: :region(1), name }] } }
