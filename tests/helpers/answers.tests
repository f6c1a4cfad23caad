// Ways to read an answer, which the tests share.

import ../../matching/scoring { Match }

// In rising order.
pub fn offsets_of(matches: [Match]) -> List<Int> { matches.map(found => found.offset).sorted() }
