// Lemmas that carry the verdict's claims from the matches over to the whole register.
part of search

// What's true of the matches is true of the register, if no entry that's wanted is missing.
proof fn shows_what_is_wanted(query: Query, found: [Match], finding: Finding) {
  require query.least == query.inquiry.base() + points_to_name
  require are_true(query.inquiry, found), query.is_met_by(found)
  require if any entry in found {
    query.allows(entry.index) and entry.alignment.score >= query.least
  } {
    every entry in found {
      if query.allows(entry.index) and every other in found {
        if query.allows(other.index) {
          other.alignment.score - entry.alignment.score <= query.margin
        }
      } {
        finding.shows(entry.index)
      }
    }
  }

  claim shows_best(query.inquiry, query.stone_dates, query.margin, finding)

  prove if query.has_winner() {
    any index in 0..query.size() {
      query.allows(index) and query.inquiry.score(index) == query.top()
    }
  }
}

// An entry that's ahead of every other match by more than the margin is as far ahead of everyone.
proof fn is_alone(query: Query, found: [Match], only: Int) {
  require every index in 0..query.size() { query.allows(index) }
  require are_true(query.inquiry, found), query.is_met_by(found), query.has_winner()
  require 0 <= only < query.size()
  require every other in found {
    other.index == only or other.alignment.score < query.inquiry.score(only) - query.margin
  }

  claim every other in 0..query.size() {
    other == only or query.inquiry.score(other) < query.inquiry.score(only) - query.margin
  }

  // It's the best, so every rival would have been wanted, and found.
  prove query.inquiry.score(only) == query.top()
  prove every other in 0..query.size() { other == only or not query.wants(other) }
}
