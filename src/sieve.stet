// Searches for many phrases in one pass, with a vector filter.
//
// Each phrase is represented by a *window* of four of its bytes, and belongs to one of eight
// *buckets*. Each place in a window has a table that says which buckets allow a byte there, so four
// shuffles test 64 positions for every phrase. A phrase is only compared where all four agree.
part proofs/sieve

import masks
import ./needle { commonness }

pub const window_size = 4
const block = 64
const bucket_count = 8

// How many blocks are filtered before their hits are compared.
const stretch = 64

// A bucket lets through any mixture of its phrases' windows, so it only gets two.
const phrases_in_pass = 2 * bucket_count

// How much of a typical text is read to choose the windows.
const survey_bytes = 32 * 1024

pub type Phrase = List<u8> where it.size >= window_size

// Where a phrase starts in a text. Only its first two places are kept.
pub type Places = nowhere | once(Size) | repeated(first: Size, second: Size)

// Whether a plain search would give these places, once it had tried each start that's below
// `limit`.
pub spec fn Places.are_right(self, text: [u8], phrase: [u8], limit: Int) -> Bool {
  match self {
    :nowhere => every at in 0..limit { not appears_at(text, phrase, at) }
    :once(first) => first < limit and is_only_place(text, phrase, first, limit)
    :repeated(first, second) => {
      first < second
        and is_only_place(text, phrase, first, second)
        and appears_at(text, phrase, second)
    }
  }
}

spec fn is_only_place(text: [u8], phrase: [u8], place: Int, limit: Int) -> Bool {
  appears_at(text, phrase, place)
    and every at in 0..limit { at == place or not appears_at(text, phrase, at) }
}

data Probe { phrase: Phrase, window_at: Size } where window_at + window_size <= phrase.size

// The probe at position i is in bucket i % bucket_count.
type Pass { probes: List<Probe>, tables: [[u8; 32]; window_size] }
  claim @probes.size <= phrases_in_pass
  claim every i in 0..@probes.size { lets_through(@tables, @probes[i], i, window_size) }

pub type Sieve { passes: List<Pass>, pub readonly phrases: List<Phrase> }
  claim @passes.size == @phrases.size.ceil_div(phrases_in_pass)
  claim every n in 0..@passes.size { @passes[n].is_for(@phrases, n * phrases_in_pass) }

// The filter only sees a byte's low five bits, which tell letters apart and suit a shuffle.
inline fn code_of(byte: u8) -> Int { Int(byte & 31) }

// `typical` should resemble the texts that will be searched, but it only affects speed.
pub fn Sieve.new(phrases: [Phrase], typical: [u8]) -> Sieve {
  claim result.phrases == phrases

  var survey = Survey {}
  survey.add(typical.first_items(survey_bytes))
  for phrase in phrases { survey.add(phrase) }

  probes = phrases.map(phrase => Probe { phrase, window_at: survey.rarest_window(phrase) })
  Sieve { passes: probes.chunks(phrases_in_pass).map(some_probes => Pass(some_probes)), phrases }
}

fn Pass.new(probes: [Probe]) -> Pass {
  require probes.size <= phrases_in_pass
  claim result.probes == probes

  var tables = [[u8(0); 32]; window_size]
  for i, probe in probes {
    for k in 0..window_size {
      tables[k][code_of(probe.phrase[probe.window_at + k])] |= u8(1) << (i % bucket_count)
    }
  }

  Pass { probes, tables }
}

// Returns each phrase's places, in the phrases' order.
pub fn Sieve.find(self, text: [u8]) -> List<Places> {
  claim never panics
  claim terminates
  claim result.size == @phrases.size
  claim every i in 0..@phrases.size { result[i].are_right(text, @phrases[i], text.size) }

  var found = List.filled(@phrases.size, Places.nowhere)
  for n, pass in @passes { pass.scan(text, edit found[n * phrases_in_pass..]) }
  found
}

simd fn Pass.scan(self, text: [u8], edit found: [Places]) {
  proved require @has_scanned(text, found, 0)
  claim @keeps_rest(found, old found)
  claim every i in 0..@probes.size { found[i].are_right(text, @probes[i].phrase, text.size) }

  end = text.size - window_size + 1  // A window can only start before this.
  if end < block {
    for at in 0..end { @compare_at(text, at, edit found) }
    return
  }

  // Hits are gathered without a branch, since no predictor can guess which blocks have them.
  var bases = [0; stretch], hits = [u64(0); stretch]
  last = end - block
  var at: Size = 0
  while at < last {
    spec first = at
    stop = min(last, at + stretch * block)
    var count = 0
    while at < stop {
      invariant @has_gathered(text, bases, hits, count, first, at)

      in_block = @hits_in_block(text, at)
      bases[count] = at
      hits[count] = in_block
      count += Int(in_block != 0)
      at += block
    }

    for i in 0..count {
      proof skip_gap(self, text, found, end_of_blocks(bases, i, first), bases[i])
      @compare_hits(text, bases[i], hits[i], edit found)
    }
  }

  // The last block overlaps the one before it, whose hits mustn't count twice.
  @compare_hits(text, at, @hits_in_block(text, last) >> (at - last), edit found)
}

inline fn buckets_at(tables: [[u8; 32]; window_size], text: [u8], at: Size) -> u8 {
  require at + window_size <= text.size

  tables[0][code_of(text[at])]
    & tables[1][code_of(text[at + 1])]
    & tables[2][code_of(text[at + 2])]
    & tables[3][code_of(text[at + 3])]
}

inline fn Pass.hits_in_block(self, text: [u8], at: Size) -> u64 {
  require at + block + window_size - 1 <= text.size
  claim @misses_none(text, at, result)

  masks.bitmask_x64(k => buckets_at(@tables, text, at + k) != 0)
}

inline fn Pass.compare_hits(self, text: [u8], base: Size, hits: u64, edit found: [Places]) {
  proved require @has_scanned(text, found, base) and @misses_none(text, base, hits)
  claim @has_scanned(text, found, base + block) and @keeps_rest(found, old found)

  var left = hits
  spec var done = 0
  while left != 0 {
    invariant 0 <= done <= block
    invariant every k in 0..block { has_bit(left, k) == (k >= done and has_bit(hits, k)) }

    proof skip_gap(self, text, found, base + done, base + masks.first_set_bit(left))
    spec done = masks.first_set_bit(left) + 1
    @compare_at(text, base + masks.first_set_bit(left), edit found)
    left = masks.clear_first_set_bit(left)
  }
}

// Records each phrase that occurs with its window at this position.
inline fn Pass.compare_at(self, text: [u8], at: Size, edit found: [Places]) {
  proved require @has_scanned(text, found, at) and at + window_size <= text.size
  claim @has_scanned(text, found, at + 1) and @keeps_rest(found, old found)

  buckets = u64(buckets_at(@tables, text, at))
  var candidates = (buckets | (buckets << bucket_count)) & ((u64(1) << @probes.size) - 1)
  while candidates != 0 {
    invariant every j in @probes.size..64 { not has_bit(candidates, j) }
    invariant every j in 0..@probes.size {
      found[j].are_right(
        text,
        @probes[j].phrase,
        at - @probes[j].window_at + Int(not has_bit(candidates, j)),
      )
    }

    i = masks.first_set_bit(candidates)
    start = at - @probes[i].window_at
    is_needed = start >= 0 and found[i] is not :repeated(..)
    if is_needed and text[start..].starts_with(@probes[i].phrase) { found[i].add(start) }
    candidates = masks.clear_first_set_bit(candidates)
  }
}

fn Places.add(edit self, start: Size) {
  match self {
    :nowhere => self = :once(start)
    :once(first) => self = :repeated(first, start)
    :repeated(..) => {}
  }
}

const survey_bits = 14

// Roughly how often each window occurs. A label in a table is mostly markup that every row has, and
// only counting tells which part of it is rare.
type Survey { counts: List<u8> = List.filled(1 << survey_bits, 0) }

// Windows that the filter can't tell apart share a slot.
fn slot_of(text: [u8], at: Size) -> Int {
  Int(((text.load_le32(at) & 0x1f1f_1f1f) *% 0x9e37_79b1) >> (32 - survey_bits))
}

fn Survey.add(edit self, text: [u8]) {
  for at in 0..text.size - window_size + 1 {
    edit count = @counts[slot_of(text, at)]
    count = count.saturating_add(1)
  }
}

fn Survey.rarest_window(self, phrase: Phrase) -> Size {
  starts = List.filled_by(phrase.size - window_size + 1, at => at)
  starts.min_by(at => {
    (@counts[slot_of(phrase, at)], phrase[at..at + window_size].sum(byte => commonness(byte)))
  }) else panic("a phrase has at least one window")
}
