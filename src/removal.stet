// The whole answer to what removing some plug-ins would do. `savings` words one of these, and
// `rank` has one in each row.
import ./diagnosis { FoundNeed }
import ./findings { Figures, Findings, Rough }
import ./rules { Combination, meets_needs }
import ./slow_costs { Avoidance, SlowCosts }
import ./study { Split }
import ./trials { is_hopeless, times_settled }

pub data Removal {
  unwanted: Combination,
  split: Split,
  saving: Saving,
  rough: List<Rough>,
  remaining_culprits: List<Combination>,  // These would still make the application fail.
  avoided: Avoidance?,
  failed_in_watches: List<Combination>,
}

pub type Saving =
  | expected(figures: Figures, is_measured: Bool)
  | starts_failure(unmet: List<FoundNeed>)
  | leaves_failure(left: Combination)   // It always fails, and no need or culprit says why.
  | ends_failure(culprit: Combination)  // What a failure costs isn't known, and it isn't nothing.
  | unmeasured

pub fn Removal.new(findings: Findings, slow: SlowCosts, unwanted: Combination) -> Removal {
  spec in_use = findings.study.in_use
  spec rest = findings.study.rules.without(findings.study.in_use, unwanted)
  spec made = findings.tallies.trials

  // The unwanted plug-ins go, and so does each one that's stated to need one that goes.
  claim identical(result.unwanted, unwanted)
  claim result.split.left == rest and result.split.removed == in_use.difference(rest)
  claim every name in unwanted { result.split.removed.has(name) == in_use.has(name) }
  claim every need in findings.study.rules.needs {
    if in_use.has(need.plugin) and result.split.removed.has(need.needed) {
      result.split.removed.has(need.plugin)
    }
  }

  // Nothing goes that could have stayed.
  claim every other: Combination {
    if meets_needs(findings.study.rules, other)
        and (every name in other { in_use.has(name) and not unwanted.has(name) }) {
      every name in other { not result.split.removed.has(name) }
    }
  }

  // A figure counts as measured exactly when the set in use and what's left have both settled.
  claim if result.saving is :expected(_, is_measured) {
    is_measured == (times_settled(made, in_use) > 0 and times_settled(made, rest) > 0)
  }

  // The set in use is said to fail only if it has failed beyond one spell, and has never settled.
  claim if result.saving is :ends_failure(_) or not result.remaining_culprits.is_empty() {
    is_hopeless(made, in_use)
  }

  // What's left is never said to fail if it has settled.
  claim if result.saving is :starts_failure(_) | :leaves_failure(_)
      or not result.remaining_culprits.is_empty() {
    times_settled(made, rest) == 0
  }

  // Nor has a set that the answer blames ever settled, or failed in just one spell.
  claim if result.saving is :ends_failure(culprit) { is_hopeless(made, culprit) }
  claim if result.saving is :leaves_failure(left) { is_hopeless(made, left) }
  claim every culprit in result.remaining_culprits { is_hopeless(made, culprit) }

  // Rule 17 in NOTES.md. If what's left always fails, the answer says that something fails.
  claim if findings.tallies.always_fails(rest) {
    result.saving is :starts_failure(_) | :leaves_failure(_)
      or not result.remaining_culprits.is_empty()
  }

  // It says what's avoided only beside a saving, and never if what's left has failed its watches.
  claim identical(result.failed_in_watches, slow.failing_after(result.split))
  claim (result.avoided is not none)
    == (slow.is_finished
      and result.saving is :expected(_, _)
      and result.failed_in_watches.is_empty())
  claim if result.avoided is not none { identical(result.avoided, slow.avoided_by(result.split)) }

  split = findings.study.split(unwanted)
  outlook = Outlook(findings, split.left)
  saving = outlook.saving()
  has_figures = saving is :expected(_, _)
  Removal {
    unwanted,
    split,
    saving,
    rough: if has_figures { findings.rough_saving(split.left) } else { [] },
    remaining_culprits: outlook.remaining_culprits(),
    avoided: if has_figures { slow.avoided_by(split) } else { none },
    failed_in_watches: slow.failing_after(split),
  }
}

// The plug-ins that go only because they need an unwanted one.
pub fn Removal.dependents(self) -> Combination { @split.removed.difference(@unwanted) }

// What the trials have shown of the set in use.
type Standing = settled | blamed | in_doubt

// What the trials have shown about failures, before a removal and after it.
type Outlook {
  findings: read Findings,
  left: read Combination,
  in_use: Standing,
  failing_parts: List<Combination>,  // Those of the set in use. If that works, they lack something.
  has_left_settled: Bool,
  unmet: List<FoundNeed>,  // The found needs that would make what's left fail.
}

fn Outlook.new(findings: Findings, left: Combination) -> Outlook {
  (tallies, in_use) = (findings.tallies, findings.study.in_use)
  failing_parts = findings.diagnosis.failing_parts(in_use)
  has_left_settled = tallies.of(left).has_settled()
  Outlook {
    findings,
    left,
    in_use: if tallies.of(in_use).has_settled() {
      :settled
    } else if not failing_parts.is_empty() and tallies.always_fails(in_use) {
      :blamed
    } else {
      :in_doubt
    },
    failing_parts,
    has_left_settled,
    unmet: if has_left_settled { [] } else { findings.diagnosis.unmet_by(left, tallies) },
  }
}

// The numbers are those of the cases with no figure, under "Removals" in NOTES.md.
fn Outlook.saving(self) -> Saving {
  if @findings.measured_saving(@left) is some(figures) { return :expected(figures, true) }

  broken = @broken_needs()
  if not broken.is_empty() { return :starts_failure(broken) }             // 1
  if @leaves_unnamed_failure() { return :leaves_failure(@left) }          // 2
  if @ended_failure() is some(culprit) { return :ends_failure(culprit) }  // 3
  if @is_too_soon_to_tell() { return :unmeasured }                        // 4

  figures = @findings.predicted_saving(@left) else return :unmeasured
  :expected(figures, false)
}

// A removal isn't to blame for a need that the set in use breaks too, unless that has settled.
fn Outlook.broken_needs(self) -> List<FoundNeed> {
  @unmet.filter(need => @in_use is :settled or @findings.study.in_use.has_all(need.missing))
}

fn Outlook.leaves_unnamed_failure(self) -> Bool {
  @remaining_culprits().is_empty() and @findings.tallies.always_fails(@left)
}

// Until the set in use is blamed, the rest of it may be just what a failing part lacks (rule 8).
fn Outlook.remaining_culprits(self) -> List<Combination> {
  if @in_use is not :blamed or @has_left_settled or not @broken_needs().is_empty() { return [] }
  @failing_parts.filter(part => @left.has_all(part))
}

// If what's left has settled, the failure ends even though every failing part stays.
fn Outlook.ended_failure(self) -> Combination? {
  if @in_use is not :blamed { return none }
  if @failing_parts.first_where(part => not @left.has_all(part)) is some(part) { return part }
  if @has_left_settled { @findings.study.in_use } else { none }
}

fn Outlook.is_too_soon_to_tell(self) -> Bool {
  match @in_use {
    :settled => @may_have_failed_for_a_need() or @may_break_a_need()

    // A part may fail just for want of the rest, so only trials of the whole can tell.
    :in_doubt => not @unmet.is_empty() or @failing_parts.any(part => not @left.has_all(part))
    :blamed => false
  }
}

// What's left may have failed for want of a found need, or only in a spell.
fn Outlook.may_have_failed_for_a_need(self) -> Bool {
  not @findings.diagnosis.study.rules.allows(@left)
    and not @findings.tallies.of(@left).failures.is_empty()
}

// What a failing part needs is still being looked for, and it hasn't settled with just what's left.
fn Outlook.may_break_a_need(self) -> Bool {
  @failing_parts.any(
    part => @left.has_all(part) and @findings.tallies.smallest_settled(part, @left) is none
  )
}
