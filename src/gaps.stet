// Narrows down where a cost lies, between a combination and a larger one.
import ./rules { Combination, only }
import ./study { Study }

// `high` has all of `low`, and the rules allow both.
pub data Gap { low: Combination, high: Combination }

// An allowed combination about halfway up, or none if there's none between the two.
pub fn Gap.middle(self, study: Study) -> Combination? {
  names = study.names(@high.difference(@low))
  var middle = copy @low
  for name in names {
    if 2 * (middle.size - @low.size) >= names.size { break }
    larger = study.rules.with_needs(only(name).union(middle))
    if larger.size < @high.size { middle = larger }
  }

  if middle.size > @low.size { middle } else { none }
}

// The plug-in that's all the difference, or the first of the combined group that is.
pub fn Gap.only_plugin(self, study: Study) -> Text? {
  names = study.names(@high.difference(@low))
  first = try names.first()
  if names.all(name => study.rules.are_inseparable(first, name)) { first } else { none }
}
