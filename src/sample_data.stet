// The names and stories in the sample park.
import ../share/park { PlaceName }
import ../share/wildlife { Species }
import ./records { HeadCount, Story }

pub const regions: List<(PlaceName, List<(PlaceName, List<PlaceName>)>)> = [
  (
    "Western Etosha",
    [
      ("Dolomite Hills", ["Klippan", "Rateldraf", "Duineveld", "Dolomietpunt", "Okawao"]),
      ("Otjovasandu", ["Renostervlei", "Jakkalswater"]),
      ("Olifantsrus", ["Tobieroen", "Teespoed", "Duiwelsvuur", "Nomab"]),
    ],
  ),
  (
    "Central Etosha",
    [
      (
        "Okaukuejo Plains",
        ["Okaukuejo", "Nebrownii", "Gemsbokvlakte", "Olifantsbad", "Okondeka", "Ombika"],
      ),
      ("Pan's Edge", ["Salvadora", "Sueda", "Charitsaub", "Homob"]),
      ("Halali Woods", ["Moringa", "Rietfontein", "Goas", "Nuamses"]),
    ],
  ),
  (
    "Eastern Etosha",
    [
      ("Namutoni", ["Chudop", "Koinachas", "Klein Namutoni", "Kalkheuwel", "Ngobib"]),
      ("Fischer's Pan", ["Twee Palms", "Aroe", "Groot Okevi"]),
      ("Andoni Flats", ["Tsumcor", "Andoni"]),
    ],
  ),
]

pub data Animal { species: Species, percent_of_days: Int, stories: List<(HeadCount, Story)> }

pub const animals: List<Animal> = [
  Animal {
    species: Species {
      name: "Black rhino",
      about: "A solitary browser with a hooked lip, which usually comes to drink after dark.",
      spoor: :three_toes,
      delay_days: 21,
      minimum: 10,
    },
    percent_of_days: 22,
    stories: [
      (2, "A cow and her calf. The calf stayed pressed to her flank the whole time."),
      (1, "An old bull drank for twenty minutes, then chased off a jackal."),
      (3, "Three met at the water, with a lot of snorting and no harm done."),
    ],
  },
  Animal {
    species: Species {
      name: "Ground pangolin",
      about: "Scaled, shy and badly trafficked. Most rangers see only a handful in a career.",
      spoor: :claw,
      delay_days: 45,
      minimum: 30,
    },
    percent_of_days: 7,
    stories: [(1, "Walking on its hind legs and hunting for ants. We switched off the engine.")],
  },
  Animal {
    species: Species {
      name: "Cheetah",
      about: "Hunts springbok on the open plains by day, when the lions are asleep.",
      spoor: :paw,
      delay_days: 5,
      minimum: 4,
    },
    percent_of_days: 20,
    stories: [
      (4, "A mother with three cubs, all practicing their stalking on one another."),
      (2, "Two brothers on a termite mound, watching the springbok."),
    ],
  },
  Animal {
    species: Species {
      name: "Lion",
      about: "Prides lie up near water in the dry season, and let their dinner come to them.",
      spoor: :paw,
      delay_days: 2,
      minimum: 2,
    },
    percent_of_days: 35,
    stories: [
      (7, "The whole pride asleep in the shade, and the zebra keeping well back."),
      (1, "A dark-maned male, roaring as he walked his boundary."),
      (3, "Three lionesses tried for a kudu, and missed."),
    ],
  },
  Animal {
    species: Species {
      name: "Elephant",
      about: "Often ghostly white, from bathing in the pan's chalky dust.",
      spoor: :pad,
      delay_days: 0,
      minimum: 1,
    },
    percent_of_days: 55,
    stories: [
      (18, "A breeding herd came in at a run, with a calf only days old."),
      (2, "Two bulls, white with dust, taking turns at the freshest water."),
      (9, "A long mud bath. The youngest needed a push to get out."),
    ],
  },
  Animal {
    species: Species {
      name: "Gemsbok",
      about: "Namibia's national animal, which can go for weeks without drinking.",
      spoor: :hoof,
      delay_days: 0,
      minimum: 1,
    },
    percent_of_days: 40,
    stories: [
      (12, "Standing knee-deep in the water to cool off."),
      (2, "Two bulls sparring in the dust."),
      (25, ""),
    ],
  },
]
