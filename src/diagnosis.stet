// Tells a failure that's caused by what's loaded from one that's caused by what's missing.
//
// If the set in use settles and a part of it always fails, that part lacks something that the rest
// has. The smallest settled set around the part is cut down until it has no plug-in to spare.
// Only such a search is given trials, but one that has ended stands whatever is in use later.
import ./rules { Combination, Need, Rules, only }
import ./study { Study }
import ./tallies { Tallies }
import ./trials { is_hopeless }

// A need that the study doesn't state: `failing` fails without all of `missing`. `part` is the
// combination that showed it, which also has what `failing` was already known to need.
pub data FoundNeed { part: Combination, failing: Combination, missing: Combination }

pub type Diagnosis {
  pub readonly study: Study,  // As if it stated the needs that were found.
  pub readonly found: List<FoundNeed> = [],
  pub readonly culprits: List<Combination>,  // Those that no found need explains.
  pub readonly next_trial: Combination? = none,
}

pub fn Diagnosis.new(stated: Study, tallies: Tallies) -> Diagnosis {
  claim every culprit in result.culprits { is_hopeless(tallies.trials, culprit) }
  claim every need in result.found { is_hopeless(tallies.trials, need.part) }

  var diagnosis = Diagnosis { study: stated, culprits: tallies.culprits() }

  // A need that's found can uncover another failure, which its part was taken to explain.
  while diagnosis.finished_search(stated.rules, tallies) is some(search) {
    invariant every culprit in diagnosis.culprits { is_hopeless(tallies.trials, culprit) }

    diagnosis.add(FoundNeed {
      part: search.part,
      failing: diagnosis.study.rules.heads(search.part),
      missing: stated.rules.heads(search.whole.difference(search.part)),
    })

    diagnosis.culprits = tallies.culprits(diagnosis.study.rules)
  }

  if not tallies.of(stated.in_use).has_settled() { return diagnosis }
  if diagnosis.searches(tallies).first_where(search => stated.in_use.has_all(search.whole))
      is some(search) {
    diagnosis.next_trial = diagnosis.next_cut(search, stated.rules, tallies)
    return diagnosis
  }

  // An unused plug-in may have been blamed only because it ran with a failing part of those in use.
  diagnosis.next_trial = diagnosis.culprits
    .map(culprit => culprit.intersection(stated.in_use))
    .first_where(part => not tallies.of(part).has_settled())
  diagnosis
}

// Whether a smaller combination inside this one explains why it fails.
pub fn Diagnosis.blames_part_of(self, loaded: Combination) -> Bool {
  if @found.any(need => need.part == loaded) { return false }
  not @study.rules.allows(loaded)
    or @culprits.any(culprit => culprit != loaded and loaded.has_all(culprit))
}

// The culprits in this combination, and the parts of it that lack a found need.
pub fn Diagnosis.failing_parts(self, loaded: Combination) -> List<Combination> {
  claim every part in result {
    (any culprit in @culprits { identical(culprit, part) })
      or any need in @found { identical(need.part, part) }
  }

  lacking = @found.filter(need => not loaded.has_all(need.missing)).map(need => need.part)
  (@culprits + lacking).filter(part => loaded.has_all(part))
}

// The found needs that would make this combination fail, each with just what's lacking. Something
// else may do instead, if the failing plug-ins have settled in a part of it, unless it's known to
// fail itself.
pub fn Diagnosis.unmet_by(self, loaded: Combination, tallies: Tallies) -> List<FoundNeed> {
  @found
    .filter(need => loaded.has_all(need.failing) and not loaded.has_all(need.missing))
    .filter(
      need => tallies.smallest_settled(need.failing, loaded) is none or tallies.always_fails(loaded)
    )
    .map(need => FoundNeed { ..need, missing: need.missing.difference(loaded) })
}

fn Diagnosis.add(edit self, take need: FoundNeed) {
  plugin = @study.names(need.failing)[0]
  for needed in need.missing {
    @study.rules.needs.push(Need {
      plugin,
      needed,
      alongside: need.failing.difference(only(plugin)),
    })
  }

  @found.push(need)
}

// A culprit, and the smallest set that has it and has settled. If possible, that adds only plug-ins
// which are in use.
data Search { part: Combination, whole: Combination }

// The search that's nearest to its end comes first, since its answer can shorten the others.
fn Diagnosis.searches(self, tallies: Tallies) -> List<Search> {
  claim every search in result {
    any culprit in @culprits { identical(culprit, search.part) }
  }

  every_plugin = Set.of(@study.plugins)
  searches = @culprits.filter(part => not part.is_empty()).filter_map(part => {
    whole = tallies.smallest_settled(part, part.union(@study.in_use))
      else tallies.smallest_settled(part, every_plugin)
    Search { part, whole: try whole }
  })

  searches.sorted_by(search => search.whole.size)
}

fn Diagnosis.finished_search(self, stated: Rules, tallies: Tallies) -> Search? {
  @searches(tallies).first_where(search => @next_cut(search, stated, tallies) is none)
}

fn Diagnosis.next_cut(self, search: Search, stated: Rules, tallies: Tallies) -> Combination? {
  @smaller_part(search.part, tallies) else @smaller_whole(search, stated, tallies)
}

// Every part of the set in use has settled with others, so here only its own trial can clear it.
fn Diagnosis.smaller_part(self, part: Combination, tallies: Tallies) -> Combination? {
  @study.cut_down(part, part).first_where(smaller => not tallies.of(smaller).has_settled())
}

// The other plug-ins that fail are left out first, all of them or all but one. They would spoil
// most other cuts, and those that need each other can only go together.
fn Diagnosis.smaller_whole(self, search: Search, stated: Rules, tallies: Tallies) -> Combination? {
  spare = search.whole.difference(search.part)
  others = @culprits.filter(culprit => culprit != search.part and search.whole.has_all(culprit))
  failing =
    Set.of(others.flat_map(culprit => @study.rules.heads(culprit).keys())).intersection(spare)

  var cuts = [@study.rules.without(search.whole, failing)]
    + others.map(kept => @study.rules.without(search.whole, failing.difference(kept)))
    + @study.cut_down(search.whole, spare)

  // What's left by then can't go one at a time, but may go all at once. So keep just one plug-in,
  // or just two of those that fail.
  cuts.append(spare.map(name => stated.with_needs(only(name).union(search.part))))
  for at, second in others {
    for first in others[..at] {
      cuts.push(@study.rules.without(search.whole, failing.difference(first.union(second))))
    }
  }

  // One failure is enough to pass over a cut, but not to say that plug-ins can't be spared. Nor is
  // another's found need, which may be met here in some other way.
  closest = spare.map(name => stated.without(search.whole, only(name)))
  cuts.first_where(cut => cut.has_all(search.part) and tallies.of(cut).tries() == 0)
    else (closest + cuts).first_where(cut => cut.has_all(search.part) and tallies.is_in_doubt(cut))
}
