// Matches the letters that the clerk types with those in a stope's name, whatever their case and
// accents. A fuzzy search looks for each word afresh, so by itself it would find "block b" in
// Block A.
import text_search
import unicode

pub fn letters_in(text: Str) -> List<Char> { plain(text).filter(char => unicode.is_letter(char)) }

// Returns the runs of letters. An accent or a vowel sign doesn't end one.
pub fn words_in(text: Str) -> List<Text> {
  plain(text)
    .filter(char => unicode.category(char) is not :nonspacing_mark | :spacing_mark)
    .split_where(char => not unicode.is_letter(char))
    .filter(run => not run.is_empty())
    .map(run => run.map(char => "{char}").join(""))
}

// Two spellings of one stope's name give the same characters. Folding leaves some accents on their
// letters, as in й, though the fuzzy search ignores them.
fn plain(text: Str) -> List<Char> {
  unicode.nfd(text_search.fold(unicode.name_key(text))).char_list()
}

// True if each typed letter can have one of the name's to itself.
pub spec fn has_each_letter(typed: [Char], name: [Char]) -> Bool {
  opaque
  every letter: Char {
    typed.count(other => other == letter) <= name.count(other => other == letter)
  }
}

pub fn has_letters(name: Str, wanted: [Char]) -> Bool {
  claim result == has_each_letter(wanted, letters_in(name))

  letters = letters_in(name)
  wanted.all(letter => {
    wanted.count(other => other == letter) <= letters.count(other => other == letter)
  })
}
