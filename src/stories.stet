// A story is published as it's written, so it could undo the blurring. This catches the likeliest
// slip, which is naming a place. The rest is for the warden to notice.
import calls
import text_search
import unicode
import ../share/park { Park }

pub fn check_names_no_place(park: Park, story: Str) {
  if place_named_in(park, story) is some(name) {
    fail calls.invalid("The story names {name}. Leave places out of it.", field: "story")
  }
}

fn place_named_in(park: Park, story: Str) -> Text? {
  spelled = Spelling.of(story)
  park.sites.first_where(site => spelled.has_name(Spelling.of(site.name)))?.name
}

// A text's letters and digits, without case or accents. `breaks` are the places among them where a
// word begins or ends, and `spaces` are those of the breaks that had a space.
data Spelling { letters: Text, breaks: Set<Int>, spaces: Set<Int> }

fn Spelling.of(text: Str) -> Spelling {
  var letters = "", breaks = Set<Int>.of([0]), spaces = Set<Int>()
  for char in "{text_search.fold(text)} ".chars {
    if is_spelled(char) {
      letters.push_char(char)
    } else {
      breaks.add(letters.size)
      if "{char}".is_blank() { spaces.add(letters.size) }
    }
  }

  Spelling { letters, breaks, spaces }
}

// Unicode counts the four click signs and one apostrophe as letters, but people often leave them
// out or type punctuation for them.
fn is_spelled(char: Char) -> Bool {
  (unicode.is_letter(char) or unicode.is_digit(char)) and char is not 'ǀ' | 'ǁ' | 'ǂ' | 'ǃ' | 'ʼ'
}

// "Tweepalms" has the name "Twee Palms", but "go as" doesn't have "Goas".
fn Spelling.has_name(self, name: Spelling) -> Bool {
  if name.letters.is_empty() { return false }

  for start in @breaks {
    end = start + name.letters.size
    if @breaks.has(end)
        and @letters.bytes[start..end] == name.letters.bytes
        and @spaces.all(at => not (start < at < end) or name.breaks.has(at - start)) {
      return true
    }
  }

  false
}
