// Learns which characters a field or a column allows.
import ./meaning { brings, is_among, stands_for }
import ./recipe { CharClass, Symbols, class_of }

// Returns the classes and the symbols that the values are made of.
pub fn characters_of(values: [Str]) -> (List<CharClass>, Text) {
  claim every byte: u8 {
    is_among(result.0, result.1.bytes, byte) == any value in values { brings(value.bytes, byte) }
  }

  seen = bytes_in(values)
  var classes = List<CharClass>(), symbols = ""
  for byte in 0..256 {
    invariant every other: u8 {
      is_among(classes, symbols.bytes, other)
        == any shown: u8 { shown < byte and seen[shown] and stands_for(shown, other) }
    }

    if not seen[byte] { continue }
    match class_of(u8(byte)) {
      // Lowercase means words, and a few samples can't be expected to show every kind of letter.
      some(:lowercase) => classes.extend([:uppercase, :lowercase, :non_ascii])
      some(class) => classes.push(class)
      none => symbols.push_char(Char(u8(byte)))
    }
  }

  (CharClass.all.filter(class => classes.has(class)), symbols)
}

fn bytes_in(values: [Str]) -> [Bool; 256] {
  claim every byte: u8 {
    result[byte] == any value in values { value.bytes.has(byte) }
  }

  var seen = [false; 256]
  for i, value in values {
    invariant every byte: u8 {
      seen[byte] == any done in values[..i] { done.bytes.has(byte) }
    }

    spec earlier = seen
    for at, byte in value.bytes {
      invariant every other: u8 {
        seen[other] == (earlier[other] or value.bytes[..at].has(other))
      }

      seen[byte] = true
    }
  }

  seen
}

// Returns what these classes and symbols grow to, with one more value.
pub fn with_characters_of(
  value: Str,
  classes: [CharClass],
  symbols: Symbols,
) -> (List<CharClass>, Text) {
  claim every byte: u8 {
    is_among(result.0, result.1.bytes, byte)
      == (is_among(classes, symbols.bytes, byte) or brings(value.bytes, byte))
  }

  (added, all_symbols) = characters_of([value, symbols])
  (CharClass.all.filter(class => classes.has(class) or added.has(class)), all_symbols)
}
