// Why some samples teach no recipe, though their marks are well formed.
import ./recipe { Side, list_title }

pub type Refusal =
  | no_marks
  | unmarked(field: Text, file: Text)
  | no_fixed_text(field: Text, side: Side)
  | ambiguous(field: Text, file: Text)
  | ambiguous_list(file: Text)
  | allows_too_much(names: List<Text>, file: Text)

pub Refusal is Shown {
  fn text(self) -> Text {
    match self {
      :no_marks => `no sample has a mark, such as {{total=12.50}}`
      :unmarked(field, file) => "{file}: {field} isn't marked here, though it is in another sample"
      :no_fixed_text(field, side) => "the samples share no text right {side.name} {field}. "
        + "Mark more of the value, or learn each layout by itself"
      :ambiguous(field, file) => "{file}: the text around {field} also fits another value. "
        + "Mark a larger value that's next to some fixed words"
      :ambiguous_list(file) => "{file}: the {list_title} has a second reading, in which it starts "
        + "or ends elsewhere, or its values are divided another way"
      :allows_too_much(names, file) => "{file}: with --allow for {names.join(", ")}, this sample "
        + "can be read in a second way. Allow fewer characters, or mark a sample that has them"
    }
  }
}
