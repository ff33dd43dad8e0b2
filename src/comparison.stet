// Sets layouts side by side, and judges each by its worst direction.
import ./berth { Berth }
import ./limit { Limit }
import ./survey { Finding }

pub data Candidate { name: Text, findings: List<Finding> } where findings.size > 0

pub fn survey_each_layout(berth: Berth) -> List<Candidate> {
  claim result.size == berth.layouts.size

  // A layout's worst limit is safe from every direction that was asked for.
  claim every i, candidate in result {
    candidate.name == berth.layouts[i].name
      and candidate.findings.size == berth.testing.directions
      and every finding in candidate.findings {
        survey.is_safe_up_to(berth, berth.layouts[i], finding.from_deg, candidate.limit())
      }
  }

  berth.layouts.map(layout => Candidate {
    name: layout.name,
    findings: survey.all_round(berth, layout),
  })
}

pub fn Candidate.limit(self) -> Limit { survey.lowest_limit(@findings) }

// The lowest speed at which a line parts, in any direction.
pub fn Candidate.first_parting_kt(self) -> Int? {
  @findings.filter_map(finding => finding.first_parting_kt()).min()
}

// The limits in the other directions only break a tie.
fn Candidate.score(self) -> (Int, Int) {
  (@limit().knots(), @findings.sum(finding => finding.limit.knots()))
}

// There's more than one name only if layouts tie.
pub fn best_names(candidates: [Candidate]) -> List<Text> {
  claim result.is_empty() == candidates.is_empty()

  // No layout has a higher limit in its worst direction than one that's named.
  claim every name in result {
    any named in candidates {
      named.name == name
        and every other in candidates { other.limit().knots() <= named.limit().knots() }
    }
  }

  best = candidates.map(candidate => candidate.score()).max()
  candidates.filter(candidate => candidate.score() == best).map(candidate => candidate.name)
}
