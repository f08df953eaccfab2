// Each sample's marked value of one field, or its whole list, with the text on each side.
import ./markup
import ./recipe { Side }
import ./refusal { Refusal }
import ./sample { Sample }
import ./span { Span }

// One field of one sample, or its whole list. `before` and `after` reach to the next marks, since
// an anchor mustn't depend on another value.
pub data Example { file: Str, notice: Str, span: Span, before: Str, after: Str }

pub fn Example.value(self) -> Str { @notice[@span.start..@span.end] }

pub fn Example.context(self, side: Side) -> Str {
  if side is :before { @before } else { @after }
}

// Keeps just the first of the spaces that `before` ends with.
pub fn Example.without_padding(self) -> Example {
  Example { ..self, before: @before[..@before.trim_end_chars(" ").size + 1] }
}

// Returns where the anchor starts and ends in the notice.
pub fn Example.range_of(self, anchor: Str, side: Side) -> (Size, Size) {
  match side {
    :before => {
      // The spaces are left out, since padding may have more than the anchor does.
      end = @notice[..@span.start].trim_end_chars(" ").size
      (end - anchor.trim_end_chars(" ").size, end)
    }
    :after => (@span.end, @span.end + anchor.size)
  }
}

pub fn span_of(sample: Sample, name: Str) -> Span {
  mark = sample.marks.first_where(each => each.name == name)
  mark?.span else fail Refusal.unmarked(name, sample.file)
}

pub fn example_of(sample: Sample, name: Str) -> Example {
  example_at(sample, span_of(sample, name))
}

pub fn list_examples(samples: [Sample]) -> List<Example> {
  samples.map(
    sample => example_at(sample, sample.list_span() else panic("each sample has an item"))
  )
}

fn example_at(sample: Sample, span: Span) -> Example {
  var marked = sample.marks.map(mark => mark.span)
  if sample.list_span() is some(list) { marked.push(list) }

  var from: Size = 0, to: Size = sample.notice.size
  for other in marked {
    if other.end <= span.start { from = max(from, other.end) }
    if other.start >= span.end { to = min(to, other.start) }
  }

  Example {
    file: sample.file,
    notice: sample.notice,
    span,
    before: sample.notice[from..span.start],
    after: sample.notice[span.end..to],
  }
}

// Whether the anchor has a word where it stands, in every example.
pub fn has_word_in_all(anchor: Str, side: Side, examples: [Example]) -> Bool {
  examples.all(example => {
    (from, to) = example.range_of(anchor, side)
    markup.has_word(example.notice, from, to)
  })
}
