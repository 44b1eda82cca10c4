// Carries out a plan. A step that fails is noted, and doesn't stop the others.
import io
import ./drafts
import ./findings { Finding }
import ./fingerprint { Fingerprint }
import ./folders { Folders, in_snapshot }
import ./placing
import ./plan { Replacement, Step }
import ./slots
import ./staging { Staged }

// What went wrong at each step, by its position, and the drafts of edits made during the repair.
pub data Mishaps { failures: Map<Int, List<Text>> = Map(), late_drafts: List<Text> = [] }

// The name of the draft that holds each stray edit, by the edited file's path and contents.
pub type SavedEdits = Map<(Text, Fingerprint), Text>

pub data Outcome { drafts: SavedEdits, staged: Map<Replacement, Staged>, mishaps: Mishaps }

fn Mishaps.note(edit self, step: Int, take failure: Text) {
  @failures.get_or_insert(step, []).push(failure)
}

spec fn is_saved(path: Text, contents: Fingerprint) -> Bool {
  drafts.save(path: path, contents: contents) returned _
}

// If the step has a replacement, that was put in place at every date of its span.
spec fn is_done(step: Step) -> Bool {
  step.replacement is none or every date in step.span.dates {
    placing.put(date: date, finding: step.span.finding) returned _
  }
}

// Every new file is made before any link is replaced, since one span's source may be the beginning
// of the very file that another span is about to lose.
pub fn run(folders: Folders, steps: [Step]) -> Outcome {
  // A name is only replaced at a date of its own span, and with the file that was planned for it.
  claim before placing.put(_, file, date, finding) {
    any step in steps {
      step.span.finding == finding
        and step.span.dates.has(date)
        and step.replacement is some(planned)
        and planned.contents == file.contents
        and staging.stage(replacement: planned) returned file
    }
  }

  claim before placing.put(_, file, _, finding) { plan.may_hold(finding, file.contents) }

  // The file that it displaces goes to a slot that's named for that file's contents.
  claim before placing.put(_, _, _, finding, slot) {
    slots.slot_for(finding: finding) returned slot
  }

  // Text that's about to be replaced by other text is in a draft.
  claim before placing.put(_, file, _, finding) {
    if finding.state is :file(found) and found.contents != file.contents {
      is_saved(finding.path, found.contents)
    }
  }

  claim every index, step in steps { is_done(step) or result.mishaps.failures.has(index) }

  var mishaps = Mishaps {}
  saved = save_drafts(folders, steps, edit mishaps)
  staged = stage_all(folders, steps, edit mishaps)

  for index, step in steps {
    invariant every i in 0..index { is_done(steps[i]) or mishaps.failures.has(i) }
    invariant every i, each in steps {
      (is_drafted(each, saved) and is_staged(each, staged)) or mishaps.failures.has(i)
    }

    finding = step.span.finding
    replacement = step.replacement else continue
    file = staged.get(replacement) else continue
    if finding.stray_edit() is some(edited) and not saved.has((finding.path, edited)) { continue }

    spec noted = mishaps.failures
    for at, date in step.span.dates {
      invariant every i, _ in noted { mishaps.failures.has(i) }
      invariant mishaps.failures.has(index) or every done in step.span.dates[..at] {
        placing.put(date: done, finding: finding) returned _
      }

      relink(folders, file, date, finding, edit mishaps.late_drafts) catch e {
        mishaps.note(index, "couldn't replace it at {date}: {explain(e)}")
      }
    }
  }

  Outcome { drafts: saved, staged, mishaps }
}

spec fn is_drafted(step: Step, saved: SavedEdits) -> Bool {
  if step.span.finding.stray_edit() is some(edited) { saved.has((step.span.finding.path, edited)) }
}

fn save_drafts(folders: Folders, steps: [Step], edit mishaps: Mishaps) -> SavedEdits {
  claim every (path, contents), _ in result { is_saved(path, contents) }
  claim every index, step in steps { is_drafted(step, result) or mishaps.failures.has(index) }

  var saved = SavedEdits()
  for index, step in steps {
    edited = step.span.finding.stray_edit() else continue
    path = step.span.finding.path
    if saved.has((path, edited)) { continue }
    name = drafts.save(
      folders.work,
      path,
      folders.open(in_snapshot(step.span.dates[0], path)),
      edited,
    ) catch e {
      mishaps.note(index, "couldn't save the edit: {e.unquoted()}")
      continue
    }

    saved[(path, edited)] = name
  }

  saved
}

spec fn is_staged(step: Step, staged: Map<Replacement, Staged>) -> Bool {
  if step.replacement is some(replacement) { staged.has(replacement) }
}

fn stage_all(folders: Folders, steps: [Step], edit mishaps: Mishaps) -> Map<Replacement, Staged> {
  claim every replacement, file in result {
    file.contents == replacement.contents and staging.stage(replacement: replacement) returned file
  }

  claim every index, _ in old mishaps.failures { mishaps.failures.has(index) }
  claim every index, step in steps { is_staged(step, result) or mishaps.failures.has(index) }

  var staged = Map<Replacement, Staged>()
  order = plan.missing_last(steps.map(step => step.span.finding.state))
  for at, index in order {
    invariant every i in order[..at] { is_staged(steps[i], staged) or mishaps.failures.has(i) }

    step = steps[index]
    replacement = step.replacement else continue
    if staged.has(replacement) { continue }
    file = staging.stage(folders, step.span, replacement) catch e {
      mishaps.note(index, "couldn't make a verified copy: {e.unquoted()}")
      continue
    }

    staged[replacement] = file
  }

  staged
}

fn relink(
  folders: Folders,
  file: Staged,
  date: Str,
  finding: Finding,
  edit late_drafts: List<Text>,
) {
  claim if succeeds { placing.put(date: date, finding: finding) returned _ }

  slot = slots.slot_for(folders.backups, finding)
  var failure: io.Error? = none
  placing.put(folders.backups, file, date, finding, slot) catch e { failure = e }
  if slots.release(folders, finding, slot) is some(draft) { late_drafts.push(draft) }
  if failure is some(e) { fail e }
}

fn explain(failure: io.Error) -> Text {
  if failure.reason is :busy { "a program has it open for writing" } else { "{failure.reason}" }
}
