// Sets layouts side by side, and judges each by its worst direction.
import ./berth { Berth }
import ./limit { Limit }
import ./survey { Finding }

pub data Candidate { name: Text, findings: List<Finding> }

pub fn survey_each_layout(berth: Berth) -> List<Candidate> {
  berth.layouts.map(layout => Candidate {
    name: layout.name,
    findings: survey.all_round(berth, layout),
  })
}

pub fn Candidate.limit(self) -> Limit { survey.lowest_limit(@findings) }

// The lowest speed at which a line parts, in any direction.
pub fn Candidate.first_parting_kt(self) -> Int? {
  @findings.filter_map(finding => finding.first_parting_kt()).min()
}

// The limits in the other directions only break a tie.
fn Candidate.score(self) -> (Int, Int) {
  (@limit().knots(), @findings.sum(finding => finding.limit.knots()))
}

// There's more than one name only if layouts tie.
pub fn best_names(candidates: [Candidate]) -> List<Text> {
  best = candidates.map(candidate => candidate.score()).max()
  candidates.filter(candidate => candidate.score() == best).map(candidate => candidate.name)
}
