// Reads a sample: a notice in which each wanted value is marked as {{name=value}}.
import ./recipe { FieldName, column_prefix }
import ./span { Span }
import ./text_file { byte_order_mark, line_number }

pub data Mark { name: FieldName, span: Span }

// `notice` is the text without its marks, and `marks` says where in it the ordinary values are, in
// order. `item_marks` does so for the list, and has the names of its columns.
pub type Sample {
  pub readonly file: Text,
  pub readonly notice: Text,
  pub readonly marks: List<Mark>,
  pub readonly item_marks: List<Mark>,
}
  claim every mark in @marks { mark.is_text_in(@notice) }
  claim every mark in @item_marks { mark.is_text_in(@notice) }
  claim every i in 0..@marks.size {
    every j in 0..i { @marks[i].name != @marks[j].name }
  }

spec fn Mark.is_text_in(self, notice: [u8]) -> Bool {
  @span.end <= notice.size and is_utf8(notice[@span.start..@span.end])
}

pub table MarkProblem | message: Str {
  misnamed            | "needs a name of just ASCII letters, digits or _"
  unclosed            | "isn't closed by }}"
  empty               | "has no value"
  repeated            | "appears a second time"
  wrapped             | "has to be on one line"
  spaced              | "can't begin or end with a space, or have two in a row"
  inside_list         | "is inside the list of items"
}

pub data BadMark { file: Text, line: Int, name: Text, problem: MarkProblem }

pub BadMark is Shown {
  fn text(self) -> Text {
    "{@file}: line {@line}: the mark for {@name} {@problem.message}"
  }
}

pub fn Sample.parse(file: Str, contents: Str) -> Sample {
  marked = contents.trim_prefix(byte_order_mark)
  var notice = "", marks = List<Mark>(), item_marks = List<Mark>(), done: Size = 0
  while next_mark_start(marked, done) is some(mark_start) {
    name = FieldName.of(mark_start.name.trim_prefix(column_prefix))
      else fail mark_start.refusal(file, marked, :misnamed)
    (value, rest) = marked[mark_start.value_start..].cut_text("}}")
    if rest is none or next_mark_start(value, 0) is not none {
      fail mark_start.refusal(file, marked, :unclosed)
    }

    if value.is_empty() { fail mark_start.refusal(file, marked, :empty) }
    is_item = mark_start.name.starts_with(column_prefix)
    if is_item {
      if item_problem(value) is some(problem) { fail mark_start.refusal(file, marked, problem) }
    } else if marks.any(mark => mark.name == name) {
      fail mark_start.refusal(file, marked, :repeated)
    }

    notice.add(marked[done..mark_start.at])
    span = Span { start: notice.size, end: notice.size + value.size }
    if is_item { item_marks.push(Mark { name, span }) } else { marks.push(Mark { name, span }) }
    notice.add(value)
    done = mark_start.value_start + value.size + "}}".size
  }

  notice.add(marked[done..])
  sample = Sample { file, notice, marks, item_marks }
  if sample.list_span() is some(list)
      and sample.marks.first_where(mark => list.start < mark.span.start < list.end) is some(stray) {
    line = line_number(sample.notice, stray.span.start)
    fail BadMark { file, line, name: stray.name, problem: :inside_list }
  }

  sample
}

fn item_problem(value: Str) -> MarkProblem? {
  if value.has('\n') or value.has('\r') { return :wrapped }
  if value.starts_with(" ") or value.ends_with(" ") or value.contains("  ") {
    :spaced
  } else {
    none
  }
}

// The name is as it's written in a mark, so a column's has its prefix.
pub fn Sample.has_mark(self, name: Str) -> Bool {
  match name.strip_prefix(column_prefix) {
    some(column) => @item_marks.any(mark => mark.name == column)
    none => @marks.any(mark => mark.name == name)
  }
}

// From the list's first value to its last, or none if no item is marked.
pub fn Sample.list_span(self) -> Span? {
  Span { start: (try @item_marks.first()).span.start, end: (try @item_marks.last()).span.end }
}

// The {{name= that begins a mark.
data MarkStart { at: Size, name: Str, value_start: Size }

fn MarkStart.refusal(self, file: Str, marked: Str, problem: MarkProblem) -> BadMark {
  BadMark { file, line: line_number(marked, @at), name: @name, problem }
}

const name_ends = ascii_set("=\{}\n")

// Braces that aren't followed by a name and = are ordinary text, as a notice may have its own. Any
// name counts here, so that a mark with a bad one is refused, and isn't taken for such text.
fn next_mark_start(text: Str, from: Size) -> MarkStart? {
  var at = from
  loop {
    start = at + (try text.bytes[at..].find_bytes(`{{`))
    name_end = start + 2 + (try text.bytes[start + 2..].find_in(name_ends))
    if name_end > start + 2 and text[name_end] == '=' {
      return MarkStart { at: start, name: text[start + 2..name_end], value_start: name_end + 1 }
    }

    at = start + 1
  }
}
