// Searches the register for a stone's candidates, and checks their scores.
part proofs/search

import ./catalog { Catalog }
import ./conflicts
import ./course { Course }
import ./family_surnames { FamilySurnames }
import ./inscription { Mark }
import ./near_best { Query, Thresholds, are_true, has_entry }
import ./profile { Profile }
import ./scorer { Inquiry, Scorer, has_true_bounds }
import ./stone_dates { StoneDates, no_dates }
import ./tally
import ./verdict { Candidate, Finding, Margin, Match, points_to_name }

// Room to work in, which can be used for one stone after another.
pub type Searcher { pub readonly scorer: Scorer, thresholds: Thresholds }

pub fn Searcher.new(thresholds: Thresholds = Thresholds {}) -> Searcher {
  Searcher { scorer: Scorer.new(), thresholds }
}

// The first `rescored` candidates are aligned again by the scalar aligner.
pub fn Searcher.finding(
  edit self,
  catalog: Catalog,
  marks: [Mark],
  family: FamilySurnames,
  margin: Margin,
  rescored: Size,
) -> Finding {
  claim verdict.heeds_dates(result, StoneDates.of(marks), catalog.register)
  claim verdict.heeds_years(result, marks, catalog.register)
  claim verdict.marks_understood(result, family, catalog.register)
  claim if @scorer.is_sound { old @scorer.is_sound }
  claim if @scorer.is_sound {
    is_complete(
      Inquiry { catalog, stone: Profile.of(marks), family },
      StoneDates.of(marks),
      margin,
      result,
    )
  }

  // This holds because it's checked on every call.
  claim are_scores_right(
    Inquiry { catalog, stone: Profile.of(marks), family },
    result.candidates,
    rescored,
  )

  stone = Profile.of(marks)
  inquiry = Inquiry { catalog, stone, family }
  finding = @unchecked_finding(inquiry, marks, margin)
  if not are_scores_right(inquiry, finding.candidates, rescored) {
    panic("the lanes give the scalar aligner's scores")
  }

  finding
}

// What a finding has to show, going by the true score of every entry in the register.
pub spec fn is_complete(
  inquiry: Inquiry,
  stone_dates: StoneDates,
  margin: Int,
  finding: Finding,
) -> Bool {
  has_true_scores(inquiry, finding)
    and shows_best(inquiry, no_dates, margin, finding)
    and shows_best(inquiry, stone_dates, margin, finding)
    and has_no_rival_if_confident(inquiry, margin, finding)
}

pub spec fn has_true_scores(inquiry: Inquiry, finding: Finding) -> Bool {
  every candidate in finding.candidates {
    candidate.index < inquiry.size() and candidate.alignment.score == inquiry.score(candidate.index)
  }
}

// Of the entries that these dates allow, if any has enough points, then each that's within the
// margin of all the others is shown.
pub spec fn shows_best(
  inquiry: Inquiry,
  stone_dates: StoneDates,
  margin: Int,
  finding: Finding,
) -> Bool {
  if any index in 0..inquiry.size() {
    inquiry.allows(stone_dates, index) and inquiry.score(index) >= inquiry.base() + points_to_name
  } {
    every index in 0..inquiry.size() {
      if inquiry.allows(stone_dates, index) and every other in 0..inquiry.size() {
        if inquiry.allows(stone_dates, other) {
          inquiry.score(other) - inquiry.score(index) <= margin
        }
      } {
        finding.shows(index)
      }
    }
  }
}

pub spec fn has_no_rival_if_confident(inquiry: Inquiry, margin: Int, finding: Finding) -> Bool {
  if finding.verdict == :confident {
    finding.candidates is [only] and every other in 0..inquiry.size() {
      other == only.index or inquiry.score(other) < inquiry.score(only.index) - margin
    }
  }
}

fn Searcher.unchecked_finding(
  edit self,
  inquiry: Inquiry,
  marks: [Mark],
  margin: Margin,
) -> Finding {
  claim verdict.heeds_dates(result, StoneDates.of(marks), inquiry.catalog.register)
  claim verdict.heeds_years(result, marks, inquiry.catalog.register)
  claim verdict.marks_understood(result, inquiry.family, inquiry.catalog.register)
  claim if @scorer.is_sound { old @scorer.is_sound }
  claim if @scorer.is_sound { is_complete(inquiry, StoneDates.of(marks), margin, result) }

  var course = @scorer.begin(inquiry)
  base = course.stock.score()
  stone_dates = StoneDates.of(marks)
  least = base + points_to_name
  query = Query { inquiry, stone_dates, least, margin, thresholds: @thresholds }
  found = matches(query, edit course, edit @scorer)
  finding =
    verdict.judge(marks, stone_dates, inquiry.catalog.register, inquiry.family, base, found, margin)

  // Every year is among the dates, and a wrong one contradicts.
  prove verdict.heeds_years(finding, marks, inquiry.catalog.register) by {
    if finding.verdict == :confident {
      conflicts.allows_no_wrong_year(
        marks,
        stone_dates,
        inquiry.catalog.register,
        finding.candidates[0].index,
      )
    }
  }

  spec undated = query.undated()
  prove if @scorer.is_sound { shows_best(inquiry, no_dates, margin, finding) } by {
    shows_what_is_wanted(undated, found, finding)
  }

  prove if @scorer.is_sound { shows_best(inquiry, stone_dates, margin, finding) } by {
    shows_what_is_wanted(query, found, finding)
  }

  prove if @scorer.is_sound { has_no_rival_if_confident(inquiry, margin, finding) } by {
    if finding.verdict == :confident { is_alone(undated, found, finding.candidates[0].index) }
  }

  verdict.with_own_surnames(
    finding,
    marks,
    stone_dates,
    inquiry.catalog.register,
    inquiry.family,
    index => inquiry.trace_plainly(index),
  )
}

// The entries that are close to the best, in the register's order. If a date contradicts the best,
// so are those that are close to the best that's allowed.
fn matches(query: Query, edit course: Course, edit scorer: Scorer) -> List<Match> {
  proved require if scorer.is_sound { has_true_bounds(query.inquiry, course) }
  claim if scorer.is_sound { old scorer.is_sound and are_true(query.inquiry, result) }
  claim if scorer.is_sound {
    query.undated().is_met_by(result) and query.is_met_by(result)
  }

  undated = Query { ..query, stone_dates: no_dates }
  var found = near_best.find(undated, edit course, edit scorer)
  if found.max_by(entry => entry.alignment.score) is some(best)
      and best.alignment.score >= query.least
      and not query.is_possible(best.index) {
    found.append(near_best.find(query, edit course, edit scorer))
  } else {
    // The best is allowed, so a second search would want nobody new.
    prove if scorer.is_sound and query.has_winner() { query.top() == undated.top() }
  }

  without_repeats(found)
}

fn without_repeats(take found: List<Match>) -> List<Match> {
  claim every entry in result {
    any other in old found { identical(entry, other) }
  }

  claim every entry in old found { has_entry(result, entry.index) }

  found.sort_by_int(entry => entry.index)
  found.dedup_by(entry => entry.index)
  found
}

fn are_scores_right(inquiry: Inquiry, candidates: [Candidate], rescored: Size) -> Bool {
  candidates.all(candidate => is_earned(inquiry, candidate))
    and candidates.first_items(rescored)
      .all(candidate => candidate.alignment.score == inquiry.plain_score(candidate.index))
}

// The lexicon lacks an oversized entry's name, but its score is the scalar aligner's own.
fn is_earned(inquiry: Inquiry, candidate: Candidate) -> Bool {
  catalog = inquiry.catalog
  row = catalog.register.rows[candidate.index]
  catalog.oversized.has(candidate.index)
    or tally.is_earned(
      candidate.alignment,
      inquiry.stone,
      catalog.lexicon,
      catalog.lexicon.keys(row),
      inquiry.family.has(row.surname),
    )
}
