import ../share/park { PlaceName, Site }

const map = Park {
  sites: [
    Site { place: :region(1), name: "Aus" },
    Site { place: :region(2), name: "Klein Namutoni" },
    Site { place: :region(3), name: "???" },
  ],
}

test "a place is noticed whatever its case, accents and punctuation" {
  expect place_named_in(map, each("AUS", "Near Aus’s edge.", "(at áus)")) == "Aus"
  expect place_named_in(map, each("klein-namutoni!", "At Klein\n  Namutoni")) == "Klein Namutoni"
}

test "a name inside another word isn't a place" {
  expect place_named_in(map, each("", "She paused, because of an Australian. Why???")) is none
}

test "a place is noticed without its apostrophe, its space or its click" {
  cases: List<(PlaceName, Text)> = [
    ("Fischer's Pan", "Drinking at Fischers Pan."),
    ("Leeus Dam", "Drinking at Leeu’s Dam."),
    ("Twee Palms", "Drinking at Tweepalms."),
    ("Nuamses", "Drinking at ǂNuamses."),
    ("ǁKhoadi", "Drinking at //Khoadi."),
  ]

  for (name, story) in cases { expect place_named_in(map_of(name), story) == name }
}

fn map_of(name: PlaceName) -> Park { Park { sites: [Site { place: :region(1), name }] } }

table Word | text: Str {
  twee     | "twee"
  pan      | "Pan"
  s        | "s"
  khoadi   | "KHOÂDI"
  two      | "2"
}

type Words = List<Word> where 1 <= it.size <= 4

// What a name's words may be joined by. All but the space can also turn up inside a word.
table Mark   | text: Str {
  space      | " "
  nothing    | ""
  hyphen     | "-"
  apostrophe | "’"
  modifier   | "ʼ"
  dental     | "ǀ"
  lateral    | "ǁ"
  palatal    | "ǂ"
  alveolar   | "ǃ"
  slashes    | "//"
}

fn joined(words: [Word], mark: Mark) -> Text { words.map(word => Text(word.text)).join(mark.text) }

test "a name is noticed however the map and the story join its words" (
  words: Words,
  on_map: Mark,
  in_story: Mark,
  lead: Mark,
) {
  name = PlaceName.of(joined(words, on_map)) else panic("that's a short name")
  if in_story is :space and on_map is :nothing { return }  // These are other words, as below.
  expect place_named_in(map_of(name), "At {lead.text}{joined(words, in_story)}, drinking.") == name
}

test "a longer word isn't a name, and nor are two words that spell one" (words: Words, mark: Mark) {
  name = PlaceName.of(joined(words, mark)) else panic("that's a short name")
  expect place_named_in(map_of(name), each("At x{name}.", "At {name}x.")) is none
  expect place_named_in(map_of("Goas"), "We watched them go as night fell.") is none
}
