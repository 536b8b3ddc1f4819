// A rule that compares a run that has --summary with one that hasn't. Nothing calls this.
part of main

// Each person's summary has the verdict that their full report has.
pub fn verdicts_agree(
  transcript: Transcript,
  persons: [PersonText],
  catalog: Catalog,
  options: Options,
  rescored: [Size],
  searcher: Searcher,
) -> ProofOnly<Bool> {
  claim result

  var one = copy searcher, other = copy searcher
  reports = reports_on(
    transcript,
    persons,
    catalog,
    Options { ..options, summary: false },
    rescored,
    edit one,
  )
  lines = reports_on(
    transcript,
    persons,
    catalog,
    Options { ..options, summary: true },
    rescored,
    edit other,
  )
  proof_only(
    every at,
    person in persons {
      any finding: Finding {
        report.has_verdict(reports[at], person, finding)
          and summary.is_summary(lines[at], person, finding)
      }
    },
  )
}
