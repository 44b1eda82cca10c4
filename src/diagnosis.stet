// Finds what's wrong, and what would put it right. A check prints this and a repair carries it out,
// so they find just the same.
import ./folders { Folders }
import ./hunt { Hunt }
import ./piecing
import ./plan { Step }
import ./survey { Survey }

pub data Diagnosis { damage: Survey, search: Hunt, steps: List<Step> }

// `protects` says that the snapshots' files will be made read-only afterward.
pub fn make(folders: Folders, protects: Bool) -> Diagnosis {
  damage = survey.run(folders)
  lost = damage.spans.filter_map(span => span.finding.wanted())
  search = piecing.run(folders, damage, hunt.everywhere(folders, damage, lost))
  steps = plan.make(damage.spans, damage.intact, search.sources, protects)
  Diagnosis { damage, search, steps }
}
