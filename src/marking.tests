// Short ways to write the samples of any test.
import ./sample { Sample }

// [a=1] is short for the mark {{a=1}}, and so [item.a=1] for an item's.
pub fn marked(text: Str) -> Text { text.replace("[", `{{`).replace("]", "}}") }

// | is short for a line break.
pub fn lines(text: Str) -> Text { text.replace("|", "\n") }

// The text may use both short forms.
pub fn sample_of(text: Str, file: Str = "s") -> Sample { Sample.parse(file, marked(lines(text))) }

// They're called s1, s2 and so on.
pub fn samples_of(texts: [Str]) -> List<Sample> {
  List.filled_by(texts.size, i => sample_of(texts[i], "s{i + 1}"))
}
