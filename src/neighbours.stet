// Learns which fields stand side by side, with just one anchor between them.
import ./examples { span_of }
import ./placement { follows }
import ./recipe { Rule }
import ./sample { Sample }

// Whether one's anchor after it and the next's before it are the same stretch of every sample.
pub fn share_anchor(first: Rule, second: Rule, samples: [Sample]) -> Bool {
  first.after == second.before and samples.all(sample => {
    follows(second, sample.notice, span_of(sample, first.name), span_of(sample, second.name))
  })
}
