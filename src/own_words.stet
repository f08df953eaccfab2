// A word of a list's anchor is its *own* if the text between items lacks it. An anchor that has
// none may also match inside the list, as at a blank line.
import ./anchors
import ./examples { Example, list_examples }
import ./markup
import ./recipe { Columns, ListRule, Side }
import ./sample { Sample }

pub fn words_between_items(samples: [Sample], columns: Columns) -> Set<Text> {
  sample = samples.first_where(each => each.item_marks.size > columns.size)
    else panic("some sample has two items")
  marks = sample.item_marks
  Set.of(
    word_texts(sample.notice, marks[columns.size - 1].span.end, marks[columns.size].span.start)
  )
}

// Returns the size of the list's shortest anchor on this side that has a word of its own.
pub fn size_with_own_word(side: Side, examples: [Example], between_items: Set<Text>) -> Size? {
  options = anchors.propose(examples.map(example => example.context(side)), side, :whole_words)
  shortest = options.partition_point(anchor => examples.any(example => {
    (from, to) = example.range_of(anchor, side)
    word_texts(example.notice, from, to).all(word => between_items.has(word))
  }))

  options.get(shortest)?.size
}

// The list has to have been learned from these samples.
pub fn has_own_word(list: ListRule, side: Side, samples: [Sample]) -> Bool {
  examples = list_examples(samples)
    .map(each => if list.frame.padded { each.without_padding() } else { each })
  size_with_own_word(side, examples, words_between_items(samples, list.columns)) is not none
}

fn word_texts(notice: Str, from: Size, to: Size) -> List<Text> {
  markup.words_in(notice, from, to).map(word => "{notice[word.start..word.end]}")
}
