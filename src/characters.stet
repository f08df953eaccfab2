// Learns which characters a field or a column allows.
import ./recipe { CharClass, class_of }

// Returns the classes and the symbols that the values are made of.
pub fn characters_of(values: [Str]) -> (List<CharClass>, Text) {
  var seen = [false; 256]
  for value in values {
    for byte in value.bytes { seen[byte] = true }
  }

  var classes = List<CharClass>(), symbols = ""
  for byte in 0..256 {
    if not seen[byte] { continue }
    match class_of(u8(byte)) {
      // Lowercase means words, and a few samples can't be expected to show every kind of letter.
      some(:lowercase) => classes.extend([:uppercase, :lowercase, :non_ascii])
      some(class) => classes.push(class)
      none => symbols.push_char(Char(u8(byte)))
    }
  }

  (CharClass.all.filter(class => classes.has(class)), symbols)
}

// Returns what these classes and symbols grow to, with one more value.
pub fn with_characters_of(
  value: Str,
  classes: [CharClass],
  symbols: Str,
) -> (List<CharClass>, Text) {
  if value.is_empty() { return (classes, symbols) }
  (added, all_symbols) = characters_of([value, symbols])
  (CharClass.all.filter(class => classes.has(class) or added.has(class)), all_symbols)
}
