// Chooses the next trial. The choice depends only on the study and the trials so far, so a run
// that was stopped carries on where it left off.
import random
import ./diagnosis { Diagnosis }
import ./follow_up
import ./rules { Combination, Rules, respects }
import ./streaks
import ./study { Pair, Study }
import ./tallies { Tallies }
import ./trials { Trial, repeats }

pub table Purpose | text: Str {
  baseline        | "baseline"
  single          | "alone"
  failure         | "tracing a failure"
  mixture         | "mixture"
  removal         | "leaving one out"
  surprise        | "following up"
  check           | "making sure that it still starts"
}

pub data Step { loaded: Combination, purpose: Purpose }

type Planner {
  study: read Study,  // With the needs that were found.
  stated: read Rules,
  diagnosis: read Diagnosis,
  tallies: Tallies,
  singles: List<Combination>,
}

// Returns none when there's nothing left to find out.
pub fn next_step(study: Study, made: [Trial]) -> Step? {
  claim if result is some(step) { respects(study.rules, step.loaded) }

  tallies = Tallies(made)
  diagnosis = Diagnosis(study, tallies)
  planner = Planner {
    study: diagnosis.study,
    stated: study.rules,
    diagnosis,
    singles: diagnosis.study.singles(),
    tallies,
  }

  (wanted, purpose) = try planner.choose(made)
  loaded = study.rules.complete(wanted) else panic("the planner only wants what can be loaded")
  Step { loaded, purpose }
}

// Makes the plan's wish wait for whatever recent failures call for.
fn Planner.choose(self, made: [Trial]) -> (Combination, Purpose)? {
  wish = @wish(made) else {
    return if streaks.ends_in_failure(made) { (Set(), :check) } else { none }
  }

  // A second look comes before any wish, but isn't one by itself, so that a record which was
  // finished without it stays finished.
  (wanted, purpose) = @second_look(made) else wish
  if not wanted.is_empty() and streaks.trial_needs_check(made, wanted) { return (Set(), :check) }
  (wanted, purpose)
}

fn Planner.wish(self, made: [Trial]) -> (Combination, Purpose)? {
  if @tallies.of(Set()).usages.size < repeats { return (Set(), :baseline) }
  if @next_single() is some(loaded) { return (loaded, :single) }
  if @wants_in_use() { return (@study.in_use, :mixture) }
  if @next_to_trace() is some(loaded) { return (loaded, :failure) }
  if @next_mixture() is some(loaded) { return (loaded, :mixture) }
  if @next_removal() is some(loaded) { return (loaded, :removal) }
  (try follow_up.next(@study, made, @untried_pairs()), :surprise)
}

fn Planner.second_look(self, made: [Trial]) -> (Combination, Purpose)? {
  blamed = @diagnosis.culprits + @diagnosis.found.map(need => need.part)
  (try streaks.first_in_doubt(made, blamed), :failure)
}

fn Planner.untried_pairs(self) -> List<Pair> {
  @study.pairs()
    .filter(pair => @tallies.of(pair.loaded).tries() == 0 and not @has_culprit(pair.loaded))
}

// Each group with just what it needs. The rounds are in different orders, so that a slow drift in
// the machine shows up as noise, and not as a difference between plug-ins.
fn Planner.next_single(self) -> Combination? {
  for round in 0..repeats {
    for loaded in @shuffled_singles(seed: round) {
      if @tallies.of(loaded).tries() <= round { return loaded }
    }
  }

  none
}

fn Planner.shuffled_singles(self, seed: Int) -> List<Combination> {
  var singles = copy @singles, rng = random.new(seed)
  rng.shuffle(edit singles)
  singles
}

// The set in use is tried even if a part of it fails, since that part may only lack the rest.
fn Planner.wants_in_use(self) -> Bool {
  @stated.allows(@study.in_use)
    and (@tallies.of(@study.in_use).tries() < repeats or @tallies.is_in_doubt(@study.in_use))
}

fn Planner.has_culprit(self, loaded: Combination) -> Bool {
  @diagnosis.culprits.any(culprit => loaded.has_all(culprit))
}

// Repeats the smallest failure that nothing explains yet. If it keeps failing, looks for a smaller
// part that fails too, so that later trials can avoid just that, and then for what that is missing.
fn Planner.next_to_trace(self) -> Combination? {
  for tally in @tallies.all().sorted_by(tally => tally.loaded.size) {
    if not tally.has_settled()
        and not @has_culprit(tally.loaded)
        and @diagnosis.unmet_by(tally.loaded, @tallies).is_empty() {
      return tally.loaded
    }
  }

  for culprit in @diagnosis.culprits {
    for part in @study.cut_down(culprit, culprit) {
      if not @tallies.have_settled_together(part) { return part }
    }
  }

  @diagnosis.next_trial
}

// The share of the groups that each mixture has, in turn. Large ones meet many pairs. Small ones
// tell who shares a cost, since a large one nearly always pays it.
const mixture_divisors = [1, 2, 4, 8, 3, 6]

// With fewer, a small study would have hardly more readings than costs to fit.
const fewest_mixtures = 24

// A random mixture for each group, and then as many more as it takes for every pair to have met.
fn Planner.next_mixture(self) -> Combination? {
  group_count = @singles.size
  for index in 0..max(group_count, fewest_mixtures) {
    size = group_count.ceil_div(mixture_divisors[index % mixture_divisors.size])
    mixture = @grown(Set(), size, seed: repeats + index)
    if @tallies.of(mixture).tries() == 0 { return mixture }
  }

  for index, pair in @study.pairs() {
    if not @has_culprit(pair.loaded) and not @tallies.have_settled_together(pair.loaded) {
      return @grown(pair.loaded, group_count, seed: -index)
    }
  }

  none
}

// Wrong costs can fit every mixture. So each group is left out of the set in use, and out of its
// own smallest combination. Then what it saves and what it costs are each the difference of two
// readings, and a fit that gets one wrong shows as a surprise.
fn Planner.next_removal(self) -> Combination? {
  for group in @study.groups() {
    members = Set.of(group)
    for whole in [@study.rules.with_needs(members), copy @study.in_use] {
      rest = @study.rules.without(whole, members)
      if @study.rules.allows(whole) and @tallies.of(rest).tries() == 0 and not @has_culprit(rest) {
        return rest
      }
    }
  }

  none
}

// Adds up to `count` groups at random, passing over any that would break a rule or bring a culprit.
fn Planner.grown(self, start: Combination, count: Int, seed: Int) -> Combination {
  var loaded = copy start, added = 0
  for single in @shuffled_singles(seed) {
    if added == count { break }
    larger = loaded.union(single)
    if @study.rules.allows(larger) and not @has_culprit(larger) {
      loaded = larger
      added += 1
    }
  }

  loaded
}
