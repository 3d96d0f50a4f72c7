// A story is published as it's written, so it could undo the blurring. This catches the likeliest
// slip, which is naming a place. The rest is for the warden to notice.
import calls
import text_search
import unicode
import ../share/park { Park }

pub fn check_names_no_place(park: Park, story: Str) {
  if place_named_in(park, story) is some(name) {
    fail calls.invalid("The story names {name}. Leave places out of it.", field: "story")
  }
}

fn place_named_in(park: Park, story: Str) -> Text? {
  story_words = spaced_words(story)
  for site in park.sites {
    name_words = spaced_words(site.name)
    if not name_words.is_blank() and story_words.contains(name_words) { return site.name }
  }

  none
}

// Returns the words without case, accents or punctuation, and with a space on each side of each.
fn spaced_words(text: Str) -> Text {
  var spaced = " "
  for char in "{text_search.fold(text)} ".chars {
    if unicode.is_letter(char) or unicode.is_digit(char) {
      spaced.push_char(char)
    } else if not spaced.ends_with(" ") {
      spaced.push(' ')
    }
  }

  spaced
}
