// What a check or a repair says of each date.
import ./plan { Step }
import ./survey { Health, Snapshot }

pub type Verdict =
  | sound
  | repairable
  | repaired
  | unrepairable(paths: List<Text>)
  | unchecked(reason: Text)

pub data DateVerdict { date: Text, verdict: Verdict }

pub fn exit_code(dates: [DateVerdict]) -> u8 {
  if dates.all(each => each.verdict is :sound | :repaired) { 0 } else { 1 }
}

// Every date has a verdict, which is a good one just if nothing was found wrong there.
pub spec fn covers(dates: [DateVerdict], snapshots: [Snapshot]) -> Bool {
  dates.size == snapshots.size and every i in 0..dates.size {
    dates[i].date == snapshots[i].date
      and (dates[i].verdict is :sound | :repaired) == survey.is_sound(snapshots[i])
  }
}

// Says what would come of these steps.
pub fn before_repair(snapshots: [Snapshot], steps: [Step]) -> List<DateVerdict> {
  claim covers(result, snapshots)

  var lost = Map<Text, List<Text>>()
  for step in steps {
    if not leaves_damage(step) { continue }
    for date in step.span.dates { lost.get_or_insert(date, []).push(step.span.finding.path) }
  }

  snapshots.map(snapshot => {
    verdict: Verdict = match snapshot.health {
      :unchecked(reason) => :unchecked(reason)
      :checked(wrong) if wrong.is_empty() => :sound
      :checked(_) => if lost.get(snapshot.date) is some(paths) {
        :unrepairable(paths)
      } else {
        :repairable
      }
    }

    DateVerdict { date: snapshot.date, verdict }
  })
}

fn leaves_damage(step: Step) -> Bool {
  replacement = step.replacement else return step.span.finding.is_wrong()
  step.span.finding.recorded is some(recorded) and replacement.contents != recorded
}

// Goes by a second reading of the snapshots, and not by what the repair believes it did.
pub fn after_repair(earlier: [Snapshot], later: [Snapshot]) -> List<DateVerdict> {
  claim covers(result, later)

  were_sound = Set.of(earlier.filter(each => each.health == :checked([])).map(each => each.date))
  later.map(snapshot => DateVerdict {
    date: snapshot.date,
    verdict: judge(snapshot.health, were_sound.has(snapshot.date)),
  })
}

fn judge(health: Health, was_sound: Bool) -> Verdict {
  match health {
    :unchecked(reason) => :unchecked(reason)
    :checked(wrong) if not wrong.is_empty() => :unrepairable(wrong)
    :checked(_) => if was_sound { :sound } else { :repaired }
  }
}
