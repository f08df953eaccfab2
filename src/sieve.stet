// Searches for many phrases in one pass, with a vector filter.
//
// Each phrase is represented by a *window* of four of its bytes, and belongs to one of eight
// *buckets*. Each place in a window has a table that says which buckets allow a byte there, so four
// shuffles test 64 positions for every phrase. A phrase is only compared where all four agree.
import masks
import ./needle { commonness }

pub const window_size = 4
const block = 64
const bucket_count = 8

// How many blocks are filtered before their hits are compared.
const stretch = 64

// A bucket lets through any mixture of its phrases' windows, so it only gets two.
const phrases_in_pass = 2 * bucket_count

// How much of a typical text is read to choose the windows.
const survey_bytes = 32 * 1024

pub type Phrase = List<u8> where it.size >= window_size

// Where a phrase starts in a text. Only its first two places are kept.
pub type Places = nowhere | once(Size) | repeated(first: Size, second: Size)

data Probe { phrase: Phrase, window_at: Size }

// The probe at position i is in bucket i % bucket_count.
type Pass { probes: List<Probe>, tables: [[u8; 32]; window_size] }

pub type Sieve { passes: List<Pass>, phrase_count: Size }

// The filter only sees a byte's low five bits, which tell letters apart and suit a shuffle.
inline fn code_of(byte: u8) -> Int { Int(byte & 31) }

// `typical` should resemble the texts that will be searched, but it only affects speed.
pub fn Sieve.new(phrases: [Phrase], typical: [u8]) -> Sieve {
  var survey = Survey {}
  survey.add(typical.first_items(survey_bytes))
  for phrase in phrases { survey.add(phrase) }

  probes = phrases.map(phrase => Probe { phrase, window_at: survey.rarest_window(phrase) })
  Sieve {
    passes: probes.chunks(phrases_in_pass).map(some_probes => Pass(some_probes)),
    phrase_count: phrases.size,
  }
}

fn Pass.new(probes: [Probe]) -> Pass {
  var tables = [[u8(0); 32]; window_size]
  for i, probe in probes {
    for k in 0..window_size {
      tables[k][code_of(probe.phrase[probe.window_at + k])] |= u8(1) << (i % bucket_count)
    }
  }

  Pass { probes, tables }
}

// Returns each phrase's places, in the phrases' order.
pub fn Sieve.find(self, text: [u8]) -> List<Places> {
  var found = List.filled(@phrase_count, Places.nowhere)
  for i, pass in @passes { pass.scan(text, edit found[i * phrases_in_pass..]) }
  found
}

simd fn Pass.scan(self, text: [u8], edit found: [Places]) {
  end = text.size - window_size + 1  // A window can only start before this.
  if end < block {
    for at in 0..end { @compare_at(text, at, edit found) }
    return
  }

  // Hits are gathered without a branch, since no predictor can guess which blocks have them.
  var bases = [0; stretch], hits = [u64(0); stretch]
  last = end - block
  var at: Size = 0
  while at < last {
    stop = min(last, at + stretch * block)
    var count = 0
    while at < stop {
      in_block = hits_in_block(@tables, text, at)
      bases[count] = at
      hits[count] = in_block
      count += Int(in_block != 0)
      at += block
    }

    for i in 0..count { @compare_hits(text, bases[i], hits[i], edit found) }
  }

  // The last block overlaps the one before it, whose hits mustn't count twice.
  @compare_hits(text, at, hits_in_block(@tables, text, last) >> (at - last), edit found)
}

inline fn buckets_at(tables: [[u8; 32]; window_size], text: [u8], at: Size) -> u8 {
  require at + window_size <= text.size

  tables[0][code_of(text[at])]
    & tables[1][code_of(text[at + 1])]
    & tables[2][code_of(text[at + 2])]
    & tables[3][code_of(text[at + 3])]
}

inline fn hits_in_block(tables: [[u8; 32]; window_size], text: [u8], at: Size) -> u64 {
  require at + block + window_size - 1 <= text.size

  masks.bitmask_x64(k => buckets_at(tables, text, at + k) != 0)
}

inline fn Pass.compare_hits(self, text: [u8], base: Size, hits: u64, edit found: [Places]) {
  var left = hits
  while left != 0 {
    @compare_at(text, base + masks.first_set_bit(left), edit found)
    left = masks.clear_first_set_bit(left)
  }
}

// Records each phrase that occurs with its window at this position.
inline fn Pass.compare_at(self, text: [u8], at: Size, edit found: [Places]) {
  buckets = u64(buckets_at(@tables, text, at))
  var candidates = (buckets | (buckets << bucket_count)) & ((u64(1) << @probes.size) - 1)
  while candidates != 0 {
    i = masks.first_set_bit(candidates)
    start = at - @probes[i].window_at
    is_needed = start >= 0 and found[i] is not :repeated(..)
    if is_needed and text[start..].starts_with(@probes[i].phrase) { found[i].add(start) }
    candidates = masks.clear_first_set_bit(candidates)
  }
}

fn Places.add(edit self, start: Size) {
  match self {
    :nowhere => self = :once(start)
    :once(first) => self = :repeated(first, start)
    :repeated(..) => {}
  }
}

const survey_bits = 14

// Roughly how often each window occurs. A label in a table is mostly markup that every row has, and
// only counting tells which part of it is rare.
type Survey { counts: List<u8> = List.filled(1 << survey_bits, 0) }

// Windows that the filter can't tell apart share a slot.
fn slot_of(text: [u8], at: Size) -> Int {
  Int(((text.load_le32(at) & 0x1f1f_1f1f) *% 0x9e37_79b1) >> (32 - survey_bits))
}

fn Survey.add(edit self, text: [u8]) {
  for at in 0..text.size - window_size + 1 {
    edit count = @counts[slot_of(text, at)]
    count = count.saturating_add(1)
  }
}

fn Survey.rarest_window(self, phrase: Phrase) -> Size {
  starts = List.filled_by(phrase.size - window_size + 1, at => at)
  starts.min_by(at => {
    (@counts[slot_of(phrase, at)], phrase[at..at + window_size].sum(byte => commonness(byte)))
  }) else panic("a phrase has at least one window")
}
