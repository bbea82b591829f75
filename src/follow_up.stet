// Picks the trial that would tell most about the costs between plug-ins.
import ./costs { Cause, Costs }
import ./interactions
import ./metrics { Metric }
import ./rules { Combination }
import ./study { Pair, Study }
import ./tallies { Tallies }
import ./trials { Reading, Trial, repeats }

// A trial to make, and how much its answer could explain, in standard errors.
type Lead { loaded: Combination, score: F64 }

// `untried` has the pairs that may still be launched by themselves.
pub fn next(study: Study, made: [Trial], untried: [Pair]) -> Combination? {
  tallies = Tallies(made)
  readings = trials.readings(made)
  fits = Metric.all.map(metric => interactions.explain(study, made, metric))

  var leads = List<Lead>()
  for fitted in fits {
    // While much is unexplained, almost any trial could explain a little of it.
    threshold = max(interactions.convincing, 2.0 * fitted.misfit())
    found = flukes(fitted, readings, tallies) + suspects(fitted, readings, untried)
    leads.append(found.filter(lead => lead.score >= threshold))
  }

  if leads.max_by(lead => lead.score) is some(best) { return best.loaded }
  tried = study.pairs().filter(pair => tallies.of(pair.loaded).tries() > 0)
  for fitted in fits {
    if fitted.leaves_unexplained() and first_meeting(tried, untried) is some(loaded) {
      return loaded
    }

    if next_cross_check(study, fitted, tried, untried) is some(loaded) { return loaded }
    if next_confirmation(study, fitted, tallies) is some(loaded) { return loaded }
  }

  none
}

// A reading that was made only once may just be wrong.
fn flukes(fitted: Costs, readings: [Reading], tallies: Tallies) -> List<Lead> {
  var leads = List<Lead>()
  for row, reading in readings {
    if tallies.of(reading.loaded).tries() < repeats {
      leads.push(Lead { loaded: reading.loaded, score: fitted.score_of_rows([row]).abs() })
    }
  }

  leads
}

// A pair is suspected of a cost of its own, which shows as a clash that's above or below zero, or
// of sharing a cost that only one of the two is known to share.
fn suspects(fitted: Costs, readings: [Reading], untried: [Pair]) -> List<Lead> {
  circles = fitted.circles()
  var known_scores = Map<Cause, F64>()
  untried.map(pair => {
    var score = fitted.score(:clash([pair.first, pair.second]), readings).abs()
    for circle in circles {
      if circle.has(pair.first) == circle.has(pair.second) { continue }
      wider = Cause.shared(interactions.joined(circle, [pair.first, pair.second]))
      score = max(score, known_scores.get_or_insert_by(wider, () => fitted.score(wider, readings)))
    }

    Lead { loaded: pair.loaded, score }
  })
}

// A cost that nearly every plug-in shares looks like the application's own, and makes no one pair
// suspect. It shows once each plug-in has been in a pair, and those that haven't are paired up.
fn first_meeting(tried: [Pair], untried: [Pair]) -> Combination? {
  paired = Set.of(tried.flat_map(pair => [pair.first, pair.second]))
  untried.first_where(pair => not paired.has(pair.first) and not paired.has(pair.second))?.loaded
}

// In a large circle, each plug-in is cross-checked with only this many others.
const enough_partners = 5

// Different causes can fit the same readings, and yet predict different savings. A cost may really
// be that of a plug-in which is only needed by the one that's blamed. Two shared costs that overlap
// may be one, and one may be two. Trying pairs of the plug-ins involved tells these apart.
fn next_cross_check(study: Study, fitted: Costs, tried: [Pair], untried: [Pair]) -> Combination? {
  var scopes =
    fitted.between_plugins().map(cause => study.rules.with_needs(Set.of(cause.plugins())))
  circles = fitted.circles().map(circle => Set.of(circle))
  for at, circle in circles {
    for other in circles[..at] {
      if circle.has_any(other) { scopes.push(circle.union(other)) }
    }
  }

  for scope in scopes {
    inside = tried.filter(pair => is_inside(pair, scope))
    for pair in untried {
      if is_inside(pair, scope)
          and min(partners(pair.first, inside), partners(pair.second, inside)) < enough_partners {
        return pair.loaded
      }
    }
  }

  none
}

fn is_inside(pair: Pair, scope: Combination) -> Bool {
  scope.has(pair.first) and scope.has(pair.second)
}

fn partners(plugin: Str, pairs: [Pair]) -> Int {
  pairs.count(pair => pair.first == plugin or pair.second == plugin)
}

// A cost of just two plug-ins has no other pair to vouch for it, so its own trial is repeated.
fn next_confirmation(study: Study, fitted: Costs, tallies: Tallies) -> Combination? {
  for cause in fitted.between_plugins() {
    if cause.plugins().size > 2 { continue }
    loaded = study.rules.complete(Set.of(cause.plugins())) else continue
    if 0 < tallies.of(loaded).tries() < repeats { return loaded }
  }

  none
}
