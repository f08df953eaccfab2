// A recipe: what's learned from the samples, and saved as JSON for a person to read.
import json { Json }

// Names have no spaces, so none can clash with the records' "source file" column.
pub type FieldName = Text where is_field_name(it), "has to be ASCII letters, digits or _"

const name_chars = ascii_set_where(c => c is 'a'..='z' | 'A'..='Z' | '0'..='9' | '_')

fn is_field_name(name: Str) -> Bool {
  not name.is_empty() and name.bytes.all(byte => name_chars.has(byte))
}

// The sides of a value.
pub type Side = before | after

pub type CharClass = digits | uppercase | lowercase | non_ascii

pub table class_of(byte: u8) -> CharClass? {
  '0'..='9' => :digits
  'A'..='Z' => :uppercase
  'a'..='z' => :lowercase
  128..=255 => :non_ascii
  else      => none
}

// The ASCII characters that are in no class, such as a space or a comma, are allowed one by one.
pub type Symbols = Text
  where it.bytes.all(byte => class_of(byte) is none),
    "can only have spaces, control characters and ASCII punctuation"

// The fixed text around a field's value or a whole list: an anchor right before it, and another
// right after it. An empty anchor stands for the start or the end of the notice.
pub data Frame {
  before: Text,
  after: Text,
  // The anchor that says which value this is, and so has to occur exactly once in a notice. The
  // other only says where the value stops. With no label, just the pair of them has to be unique.
  label: Side?,
  // A list's other anchor, if that's a label too, so that an item that has it can't cut the list.
  second_label: Side? = none,
  // Whether any spaces that follow the anchor before the value are skipped.
  padded: Bool = false,
  // The sides whose anchor may stand between two digits, though it's only a space, comma or point.
  may_split_number: List<Side> = [],
} where not padded or before.ends_with(" "), "a padded anchor has to end with a space"

pub fn Frame.anchor(self, side: Side) -> Str {
  match side {
    :before => @before
    :after => @after
  }
}

pub fn Frame.is_label(self, side: Side) -> Bool { @label == side or @second_label == side }

// If the label is a line break and more text, returns the size of that break, and otherwise 0.
pub fn break_size_of(label: [u8]) -> Size {
  match label {
    ['\n', _, ..] => 1
    ['\r', '\n', _, ..] => 2
    else => 0
  }
}

// How to find one value. It's one or more allowed characters, inside a frame that has at most one
// label. The members are in the order in which they're saved, so the frame's aren't together.
pub data Rule {
  name: FieldName,
  before: Text,
  after: Text,
  label: Side?,
  classes: List<CharClass>,
  symbols: Symbols,
  padded: Bool = false,
  may_split_number: List<Side> = [],
  // What the line on which the value starts has to begin with.
  opening: Text? = none,
  // Whether the anchor before the value has to be the very text that follows the previous field's.
  shares_anchor: Bool = false,
} where not padded or before.ends_with(" "), "a padded anchor has to end with a space"

pub fn Rule.frame(self) -> Frame {
  Frame {
    before: @before,
    after: @after,
    label: @label,
    padded: @padded,
    may_split_number: @may_split_number,
  }
}

pub fn Rule.anchor(self, side: Side) -> Str {
  match side {
    :before => @before
    :after => @after
  }
}

// Empty if there's no label, or it's the notice's edge.
fn Rule.label_bytes(self) -> [u8] {
  if @label is some(side) { @anchor(side).bytes } else { [] }
}

pub fn Rule.break_size(self) -> Size { break_size_of(@label_bytes()) }

// The label without the line break that it begins with.
pub fn Rule.label_text(self) -> [u8] { @label_bytes()[@break_size()..] }

pub fn Rule.allows(self, byte: u8) -> Bool { is_among(@classes, @symbols, byte) }

fn is_among(classes: [CharClass], symbols: Symbols, byte: u8) -> Bool {
  if class_of(byte) is some(class) { classes.has(class) } else { symbols.bytes.has(byte) }
}

// The text between two values of a list. A space in it stands for a run of one or more.
pub type Gap = Text
  where not it.is_empty() and not it.contains("  "), "can't be empty, or have two spaces in a row"

// One value of each item. It has no space at either end, and no two in a row.
pub data Column {
  name: FieldName,
  classes: List<CharClass>,
  symbols: Symbols,
  // What leads to the next column, or from the last column to the next item.
  gap: Gap,
  // Whether the gap may stand between two digits, where it's only a space, comma or point.
  may_split_number: Bool = false,
} where not symbols.has('\n') and not symbols.has('\r'), "a column can't allow a line break"

pub fn Column.allows(self, byte: u8) -> Bool { is_among(@classes, @symbols, byte) }

pub type Columns = List<Column>
  where not it.is_empty(), "a list needs at least one column",
    has_distinct_columns(it), "two columns have the same name"

fn has_distinct_columns(columns: [Column]) -> Bool {
  every i in 0..columns.size {
    every j in 0..i { columns[i].name != columns[j].name }
  }
}

// A mark whose name begins with this is a value of one of the list's columns.
pub const column_prefix = "item."

// What messages call the list, in place of a field's name.
pub const list_title = "item list"

// How to find an order's items.
pub data ListRule { frame: Frame, columns: Columns }

pub data Recipe { fields: List<Rule>, list: ListRule? = none }
  where not fields.is_empty() or list is not none, "a recipe needs at least one field",
    has_distinct_names(fields), "two fields have the same name"

fn has_distinct_names(rules: [Rule]) -> Bool {
  every i in 0..rules.size {
    every j in 0..i { rules[i].name != rules[j].name }
  }
}

// A recipe's file has the members of a list's frame beside its columns. format.Flat would write the
// same, but may report another of a damaged list's faults.
pub data SavedList {
  before: Text,
  after: Text,
  label: Side?,
  second_label: Side? = none,
  padded: Bool = false,
  may_split_number: List<Side> = [],
  columns: Columns,
} where not padded or before.ends_with(" "), "a padded anchor has to end with a space"

pub ListRule is StandIn {
  fn stand_in(self) -> SavedList {
    Frame { before, after, label, second_label, padded, may_split_number } = @frame
    SavedList { before, after, label, second_label, padded, may_split_number, columns: @columns }
  }

  fn from_stand_in(take saved: SavedList) -> ListRule? {
    SavedList { before, after, label, second_label, padded, may_split_number, columns } = take saved
    ListRule {
      frame: Frame { before, after, label, second_label, padded, may_split_number },
      columns,
    }
  }
}

pub Recipe is Json { is_saved = true }

pub fn Recipe.to_json(self) -> Text { "{json.pretty(json.encode(self))}\n" }

// A misspelled member is refused, since a lost "label" would quietly loosen its rule.
pub fn Recipe.from_json(saved: [u8]) -> Recipe { json.decode_strict<Recipe>(saved) }
