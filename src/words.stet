// Says where words begin and end. A word is a run of letters, with their combining marks.
import unicode
import ./span { Span }

// A letter with its combining marks, or any other character. Its size is in bytes.
pub data Cluster { base: Char, size: Size }

// The text may begin just after a letter, so any marks at its start stay together too.
pub fn clusters_of(text: Str) -> List<Cluster> {
  var clusters = List<Cluster>(), takes_marks = false
  for c in text.chars {
    if takes_marks and is_mark(c) {
      clusters[clusters.size - 1].size += c.utf8_size()
    } else {
      takes_marks = unicode.is_letter(c) or clusters.is_empty() and is_mark(c)
      clusters.push(Cluster { base: c, size: c.utf8_size() })
    }
  }

  clusters
}

// Returns where the first words are, and reads no further.
pub fn words_of(text: Str, max_count: Int = Int.max_value()) -> List<Span> {
  var words = List<Span>(), base = Char(' ')
  for (at, c) in unicode.char_indices(text) {
    end = at + c.utf8_size()
    if begins_word(c, base) {
      if words.size >= max_count { break }
      words.push(Span { start: at, end })
    } else if unicode.is_letter(c) or is_mark(c) and unicode.is_letter(base) {
      words[words.size - 1].end = end
    }

    if not is_mark(c) { base = c }
  }

  words
}

// Whether a cut here would part a letter from its marks, or a word or a number from its rest.
pub fn is_inside_word(text: Str, at: Size) -> Bool {
  (head, marks) = unicode.split_suffix_where(text[..at], is_mark)
  var earlier = head, later = text[at..]
  left = earlier.next_back() else return false
  right = later.next_char() else return false
  if is_mark(right) { return unicode.is_letter(left) }
  is_in_word(right) and if marks.is_empty() { is_in_word(left) } else { is_spelling(left) }
}

// This and `is_in_word` take the bases of clusters.
pub fn begins_word(c: Char, previous: Char) -> Bool {
  unicode.is_letter(c) and not (is_spelling(c) and is_spelling(previous))
}

pub fn is_in_word(c: Char) -> Bool { is_spelling(c) or unicode.is_digit(c) }

// Chinese and Japanese have no spaces, so each of their wide letters counts as a word by itself.
// Korean letters are wide too, but spell words.
fn is_spelling(c: Char) -> Bool {
  unicode.is_letter(c) and (unicode.char_width(c) < 2 or unicode.script(c) is :hangul)
}

fn is_mark(c: Char) -> Bool {
  unicode.category(c) is :nonspacing_mark | :spacing_mark | :enclosing_mark
}
