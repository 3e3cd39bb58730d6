// Whether a row of the list of harvests has what was typed in the search box.
import text_search
import unicode

// Both are in lower case and without accents. `words` is as they were typed, and `distinct` has
// each once.
pub type Search { words: List<Text>, distinct: Set<Text> }

pub fn Search.new(typed: Str) -> Search {
  words = unicode.words(text_search.fold(typed)).map(word => Text(word))
  Search { distinct: Set.of(words), words }
}

pub fn Search.is_empty(self) -> Bool { @words.is_empty() }

// A row has each word somewhere if it fits `in_parts`. If it has several `together`, they're also
// in order and whole.
pub type Fit = missing | in_parts | together

// `cells` is what the row shows before its status.
pub fn Search.fit(self, cells: Str, status: Str) -> Fit {
  (shown, label) = (text_search.fold(cells), text_search.fold(status))
  for typed in @distinct {
    // "waiting" is a part of "Awaiting the farm", which means something else.
    if not has_part(shown, typed) and not label.words().list().any(it => it.starts_with(typed)) {
      return :missing
    }
  }

  if @words.size > 1 and has_run(unicode.words("{shown} {label}"), @words) {
    :together
  } else {
    :in_parts
  }
}

fn has_part(shown: Str, typed: Str) -> Bool {
  for start in 0..shown.size {
    if match_end(shown, start, typed) is not none { return true }
  }

  false
}

fn has_run(shown: [Str], typed: [Text]) -> Bool {
  for start in 0..=shown.size - typed.size {
    var count = 0
    while count < typed.size and is_whole(shown[start + count], typed[count]) { count += 1 }

    if count == typed.size { return true }
  }

  false
}

// A word is whole without these at its ends, as in "$6.40", "Mar 1," or "Pond #2".
const marks = ascii_set(`$#,.:;!?()[]"'`)

fn is_whole(word: Str, typed: Str) -> Bool {
  for start in 0..=word.bytes.skip(0, marks) {
    if match_end(word, start, typed) is some(end) and word.bytes.skip(end, marks) == word.size {
      return true
    }
  }

  false
}

// Where `typed` ends, if `shown` has it from `start` on. It may leave out thousands commas.
fn match_end(shown: [u8], start: Size, typed: [u8]) -> Size? {
  var at = start
  for byte in typed {
    if byte != ',' and is_thousands_comma(shown, at) { at += 1 }
    if shown.get(at) != byte { return none }
    at += 1
  }

  at
}

fn is_thousands_comma(text: [u8], at: Size) -> Bool {
  0 < at < text.size - 3
    and text[at] == ','
    and text[at - 1].is_digit()
    and text[at + 1..at + 4].all(byte => byte.is_digit())
}
