// Finds the characters that the clerk types in a stope's name, by a fuzzy search.
import unicode
import extra/fuzzy

// Returns the positions of the names that have the typed characters, the closest first.
pub fn fuzzy_matches(names: [Text], typed: Str) -> List<Size> {
  query(typed).best_match_indexes(names.map(name => without_slashes(name)), names.size)
}

// Returns the byte offsets in the name of the characters that matched.
pub fn fuzzy_offsets(name: Str, typed: Str) -> List<Size> {
  query(typed).match_offsets(without_slashes(name))
}

// A capital letter would make a query match case, and the clerk may have Caps Lock on.
fn query(typed: Str) -> fuzzy.Query { fuzzy.query(unicode.lower(without_slashes(typed))) }

// The fuzzy search takes a name with a slash for a path, and favors its last part. These stand-ins
// score as a hyphen does without matching one, and keep every byte's offset.
fn without_slashes(text: Str) -> Text { text.replace("/", "\x01").replace("\\", "\x02") }
