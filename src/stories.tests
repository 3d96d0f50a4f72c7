import ../share/park { PlaceName, Site }
import ../share/wildlife { SpeciesName }
import ./species { elephant, rhino }

const map = Park {
  sites: [
    Site { place: :region(1), name: "Aus" },
    Site { place: :region(2), name: "Klein Namutoni" },
    Site { place: :region(3), name: "???" },
  ],
}

test "a place is noticed whatever its case, accents and punctuation" {
  expect place_named_in(map, each("AUS", "Near Aus’s edge.", "(at áus)")) == "Aus"
  expect place_named_in(map, each("klein-namutoni!", "At Klein\n  Namutoni")) == "Klein Namutoni"
}

test "a name inside another word isn't a place" {
  expect place_named_in(map, each("", "She paused, because of an Australian. Why???")) is none
}

test "a place is noticed without its apostrophe, its space or its click" {
  cases: List<(PlaceName, Text)> = [
    ("Fischer's Pan", "Drinking at Fischers Pan."),
    ("Leeus Dam", "Drinking at Leeu’s Dam."),
    ("Twee Palms", "Drinking at Tweepalms."),
    ("Nuamses", "Drinking at ǂNuamses."),
    ("ǁKhoadi", "Drinking at //Khoadi."),
  ]

  for (name, story) in cases { expect place_named_in(map_of(name), story) == name }
}

fn map_of(name: PlaceName) -> Park { Park { sites: [Site { place: :region(1), name }] } }

table Word | text: Str {
  twee     | "twee"
  pan      | "Pan"
  s        | "s"
  khoadi   | "KHOÂDI"
  two      | "2"
}

type Words = List<Word> where 1 <= it.size <= 4

// What a name's words may be joined by. All but the space can also turn up inside a word.
table Mark   | text: Str {
  space      | " "
  nothing    | ""
  hyphen     | "-"
  apostrophe | "’"
  modifier   | "ʼ"
  dental     | "ǀ"
  lateral    | "ǁ"
  palatal    | "ǂ"
  alveolar   | "ǃ"
  slashes    | "//"
}

fn joined(words: [Word], mark: Mark) -> Text { words.map(word => Text(word.text)).join(mark.text) }

test "a name is noticed however the map and the story join its words" (
  words: Words,
  on_map: Mark,
  in_story: Mark,
  lead: Mark,
) {
  name = PlaceName.of(joined(words, on_map)) else panic("that's a short name")
  if in_story is :space and on_map is :nothing { return }  // These are other words, as below.
  expect place_named_in(map_of(name), "At {lead.text}{joined(words, in_story)}, drinking.") == name
}

test "a longer word isn't a name, and nor are two words that spell one" (words: Words, mark: Mark) {
  name = PlaceName.of(joined(words, mark)) else panic("that's a short name")
  expect place_named_in(map_of(name), each("At x{name}.", "At {name}x.")) is none
  expect place_named_in(map_of("Goas"), "We watched them go as night fell.") is none
}

// What's noticed in a story of the species `own`, if `other` is better protected.
fn noticed(other: SpeciesName, own: SpeciesName, story: Str) -> Text? {
  listed = [Species { ..rhino, name: other }, Species { ..elephant, name: own }]
  rarer_species_named_in(listed, listed[1], story)
}

test "a species is noticed by its name or its last word, one or many" {
  cases: List<(SpeciesName, Text)> = [
    ("Bat-eared fox", "Two FOXES."),
    ("Wild dogs", "A wild dog."),
    ("Foxes", "A fox."),
    ("Black rhino ", "Some blackrhinos."),
    ("Damara dik-dik", "Two dikdiks."),
    ("Damara dik-dik", "A dik dik."),
    ("Honey-badger", "A badger."),
  ]

  for (name, story) in cases { expect noticed(name, "Elephant", story) == name }
}

test "and not by its other words, or by a part of one" {
  expect noticed("Bat-eared fox", "Elephant", each("", "A bat, long-eared.", "Outfoxed.")) is none
  expect noticed(each("Zebra, Hartmann's", "???"), "Elephant", "The calf's bath???") is none
}

test "a last word doesn't count if the report's own species ends in it" {
  expect noticed(each("White rhino", "White rhinos"), each("Black rhino", "Rhinos"), "A rhino.")
    is none
  expect noticed("White rhino", "Black rhino", "A white rhino.") == "White rhino"
  expect noticed("Rhino", "Black rhino", "A rhino.") == "Rhino"
  expect noticed("White rhino", each("Rhino beetle", "Albinorhino"), "A rhino.") == "White rhino"
}

test "the species that's named in full is the one that's given" {
  listed = [rhino, Species { ..rhino, name: "White rhino" }]
  expect rarer_species_named_in(listed, elephant, "A white rhino.") == "White rhino"
}

test "either a longer delay or a higher minimum makes a species better protected" {
  (delay_days, minimum) = (each(13, 14, 15), each(2, 3, 4))
  listed = [rhino, Species { name: "Pangolin", delay_days, minimum }]
  expect (rarer_species_named_in(listed, rhino, "A rhino and a pangolin.") == "Pangolin")
    == (delay_days == 15 or minimum == 4)
}

test "a rarer species is noticed however the list and the story join its words" (
  words: Words,
  on_list: Mark,
  in_story: Mark,
) {
  name = SpeciesName.of(joined(words, on_list)) else panic("that's a short name")
  if in_story is :space and on_list is :nothing { return }
  ending = each("", "s", "es")
  expect noticed(name, "Elephant", "Two {joined(words, in_story)}{ending} drank.") == name

  longer = SpeciesName.of("Lesser {name}") else panic("that's a short name")
  last = words[words.size - 1]
  if on_list is not :nothing and last is not :s {
    expect noticed(longer, "Elephant", "Two {last.text}{ending} drank.") == longer
  }
}
