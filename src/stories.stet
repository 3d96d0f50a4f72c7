// A story is published as it's written, so it could undo the blurring. This catches the likeliest
// slips, which are naming a place or a rarer animal. The rest is for the warden to notice.
import calls
import text_search
import unicode
import ../share/park { Park }
import ../share/wildlife { Species }
import ./state { State }

pub fn check_can_publish(db: State, species_id: Int, story: Str) {
  if place_named_in(db.park, story) is some(name) {
    fail calls.invalid("The story names {name}. Leave places out of it.", field: "story")
  }

  own = db.species_with_id(species_id)
  if rarer_species_named_in(db.species.all().values(), own, story) is some(name) {
    message = "The story names {name}, which is better protected. Leave that animal out of it."
    fail calls.invalid(message, field: "story")
  }
}

pub fn place_named_in(park: Park, text: Str) -> Text? {
  spelled = Spelling.of(text)
  park.sites.first_where(site => spelled.has_name(Spelling.of(site.name)))?.name
}

// Returns a species that's better protected than `own`, if the story has its name or the last word
// of that. "The rhino" in a black rhino's story is taken to be that one, and not a white rhino.
pub fn rarer_species_named_in(listed: [Species], own: Species, story: Str) -> Text? {
  spelled = Spelling.of(story)
  rarer = listed.filter(it => it.delay_days > own.delay_days or it.minimum > own.minimum)
  if rarer.first_where(it => spelled.has_animal(Spelling.of(it.name))) is some(in_full) {
    return in_full.name
  }

  own_words = Spelling.of(own.name).last_words().flat_map(word => word.one_or_many())
  rarer.first_where(it => {
    words = Spelling.of(it.name).last_words()
    words.any(word => not own_words.has(word.letters) and spelled.has_animal(word))
  })?.name
}

// A text's letters and digits, without case or accents. `breaks` are the places among them where a
// word begins or ends, and `spaces` are those of the breaks that had a space.
data Spelling { letters: Text, breaks: Set<Int>, spaces: Set<Int> }

fn Spelling.of(text: Str) -> Spelling {
  var letters = "", breaks = Set<Int>.of([0]), spaces = Set<Int>()
  for char in "{text_search.fold(text)} ".chars {
    if is_spelled(char) {
      letters.push_char(char)
    } else {
      breaks.add(letters.size)
      if "{char}".is_blank() { spaces.add(letters.size) }
    }
  }

  Spelling { letters, breaks, spaces }
}

// Unicode counts the four click signs and one apostrophe as letters, but people often leave them
// out or type punctuation for them.
fn is_spelled(char: Char) -> Bool {
  (unicode.is_letter(char) or unicode.is_digit(char)) and char is not 'ǀ' | 'ǁ' | 'ǂ' | 'ǃ' | 'ʼ'
}

// "Tweepalms" has the name "Twee Palms", but "go as" doesn't have "Goas".
fn Spelling.has_name(self, name: Spelling) -> Bool { @has_letters(name.letters, name.breaks) }

fn Spelling.has_animal(self, name: Spelling) -> Bool {
  not name.letters.is_empty() and name.one_or_many().any(form => @has_letters(form, name.breaks))
}

fn Spelling.has_letters(self, letters: Str, breaks: Set<Int>) -> Bool {
  if letters.is_empty() { return false }

  for start in @breaks {
    end = start + letters.size
    if @breaks.has(end)
        and @letters.bytes[start..end] == letters.bytes
        and @spaces.all(at => not (start < at < end) or breaks.has(at - start)) {
      return true
    }
  }

  false
}

// A warden may have listed a species as "Wild dog" or as "Wild dogs".
fn Spelling.one_or_many(self) -> List<Text> {
  var forms: List<Text> = [@letters]
  for ending in ["s", "es"] {
    forms.push("{@letters}{ending}")
    if @letters.strip_suffix(ending) is some(stem) { forms.push(stem) }
  }

  forms
}

// Punctuation may or may not part two words, so "Cape mole-rat" ends in both "mole-rat" and "rat".
// The "s" of "Hartmann's" is no word.
fn Spelling.last_words(self) -> List<Spelling> {
  var words = List<Spelling>()
  for start in @breaks {
    is_in_last_word = @spaces.all(at => not (start < at < @letters.size))
    if is_in_last_word and @letters[start..] is not "" | "s" {
      var breaks = Set<Int>()
      for at in @breaks { breaks.add(at - start) }
      words.push(Spelling { letters: @letters[start..], breaks, spaces: Set() })
    }
  }

  words
}
