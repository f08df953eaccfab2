// The terms and the lemma that the sieve's proof uses along the way.
part of sieve

// Whether the probe's bucket allows the first `size` bytes of its window.
spec fn lets_through(tables: [[u8; 32]; window_size], probe: Probe, i: Int, size: Int) -> Bool {
  every k in 0..min(size, window_size) {
    has_bit(tables[k][code_of(probe.phrase[probe.window_at + k])], i % bucket_count)
  }
}

spec fn Pass.is_for(self, phrases: [Phrase], first: Int) -> Bool {
  0 <= first
    and @probes.size == min(phrases.size - first, phrases_in_pass)
    and every i in 0..@probes.size { @probes[i].phrase == phrases[first + i] }
}

// Whether some phrase occurs with its window at this position.
spec fn Pass.has_match(self, text: [u8], at: Int) -> Bool {
  any i in 0..@probes.size {
    appears_at(text, @probes[i].phrase, at - @probes[i].window_at)
  }
}

// Whether `hits` has a bit for each match in the block at `base`, and none past the text's end.
spec fn Pass.misses_none(self, text: [u8], base: Int, hits: u64) -> Bool {
  0 <= base <= text.size and every at in base..base + block {
    if has_bit(hits, at - base) { at + window_size <= text.size } else { not @has_match(text, at) }
  }
}

// Whether `found` is right about every window that starts before `at`.
spec fn Pass.has_scanned(self, text: [u8], found: [Places], at: Int) -> Bool {
  @probes.size <= found.size and every i in 0..@probes.size {
    found[i].are_right(text, @probes[i].phrase, at - @probes[i].window_at)
  }
}

// Whether the places that belong to later passes are as they were.
spec fn Pass.keeps_rest(self, found: [Places], was: [Places]) -> Bool {
  found.size == was.size and every i in @probes.size..found.size { found[i] == was[i] }
}

// Where the first `count` blocks that were gathered end, in a stretch that starts at `first`.
spec fn end_of_blocks(bases: [Int; stretch], count: Int, first: Int) -> Int {
  if 0 < count <= stretch { bases[count - 1] + block } else { first }
}

// Whether the blocks that were gathered are in order, and have a hit for each match in from..to.
spec fn Pass.has_gathered(
  self,
  text: [u8],
  bases: [Int; stretch],
  hits: [u64; stretch],
  count: Int,
  from: Int,
  to: Int,
) -> Bool {
  0 <= count <= stretch
    and @is_gap(text, end_of_blocks(bases, count, from), to)
    and every i in 0..count {
      @is_gap(text, end_of_blocks(bases, i, from), bases[i])
        and @misses_none(text, bases[i], hits[i])
    }
}

spec fn Pass.is_gap(self, text: [u8], from: Int, to: Int) -> Bool {
  from <= to and every at in from..to { not @has_match(text, at) }
}

proof fn skip_gap(pass: Pass, text: [u8], found: [Places], from: Int, to: Int) {
  require pass.has_scanned(text, found, from), pass.is_gap(text, from, to)
  claim pass.has_scanned(text, found, to)

  prove every i in 0..pass.probes.size {
    every start in from - pass.probes[i].window_at..to - pass.probes[i].window_at {
      not pass.has_match(text, start + pass.probes[i].window_at)
        and not appears_at(text, pass.probes[i].phrase, start)
    }
  }
}
