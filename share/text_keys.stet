// Text is evened out before it's compared, by one of three rules. Each gives a key, and two texts
// count as the same if their keys are. The rules differ on purpose:
//
//   A difference in                         | of_wording | of_name    | for_order
//   case                                    | is ignored | is ignored | is ignored
//   accents                                 | counts     | is ignored | is ignored
//   spaces between words                    | is ignored | is ignored | counts
//   straight or curly apostrophes or quotes | is ignored | is ignored | is ignored
//   a hyphen or a dash                      | is ignored | is ignored | is ignored
//   any other punctuation, or having none   | is ignored | counts     | counts
import text_search
import unicode

// For whether two entries read alike. A fada can be a clue, but a stray period or space can't.
pub fn of_wording(text: Str) -> Text {
  unicode.name_key(without(text, c => is_spacing(c) or is_punctuation(c)))
}

// For whether two students share a name, so that their tutor needs their addresses.
pub fn of_name(name: Str) -> Text { for_order(without(name, is_spacing)) }

// For listing students. Spaces are kept so that Ann Walsh comes before Anna Byrne.
pub fn for_order(name: Str) -> Text { text_search.fold(unicode.name_key(name)) }

fn without(text: Str, is_dropped: fn(Char) -> Bool) -> Text {
  var kept = ""
  for c in text.chars {
    if not is_dropped(c) { kept.push_char(c) }
  }

  kept
}

// Pasted text can bring spaces and hyphens that aren't shown at all.
fn is_spacing(c: Char) -> Bool { c.is_space() or unicode.is_default_ignorable(c) }

// Unicode doesn't count the last three, but people type them for an apostrophe.
fn is_punctuation(c: Char) -> Bool {
  unicode.category(c).label.starts_with("P") or c is 'ʼ' | '`' | '´'
}
