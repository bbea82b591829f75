// Narrows down where a cost lies, between a combination and a larger one.
import random
import ./rules { Combination, Rules, only }
import ./study { Study }

// `high` has all of `low`, and the rules allow both.
pub data Gap { low: Combination, high: Combination }

// A middle may fail, so there are several ways to choose one. The first few add half of the
// plug-ins: in the study's order, in reverse, and at random. The rest each add just one.
pub const ways = 8
const halving_ways = 4

// An allowed combination between the two, or none if there's none.
pub fn Gap.middle(self, study: Study, way: Size = 0) -> Combination? {
  var names = study.names(@high.difference(@low)), rng = random.new(way)
  if way == 1 { names.reverse() }
  if 1 < way < halving_ways { rng.shuffle(edit names) }
  (first, count) = if way < halving_ways { (0, names.size.ceil_div(2)) } else { (way, 1) }

  var middle = copy @low
  for at in first..first + names.size {
    if middle.size - @low.size >= count { break }
    larger = study.rules.with_needs(only(names[at % names.size]).union(middle))
    if larger.size < @high.size { middle = larger }
  }

  if middle.size > @low.size { middle } else { none }
}

// The plug-in that's all the difference, or the first of the combined group that is.
pub fn Gap.only_plugin(self, study: Study) -> Text? {
  names = study.names(@high.difference(@low))
  first = try names.first()
  if names.all(name => study.rules.are_inseparable(first, name)) { first } else { none }
}

// The step that adds one plug-in, taken with another and without it. Nothing else is loaded but
// what the two need.
pub data Square { plugins: List<Text>, with_other: Gap, without_other: Gap }

pub fn Square.new(rules: Rules, plugin: Text, other: Text) -> Square {
  plugins: List<Text> = [plugin, other]
  both = rules.with_needs(Set.of(plugins))
  Square {
    plugins: plugins.sorted(),
    with_other: step_to(rules, both, plugin),
    without_other: step_to(rules, rules.without(both, only(other)), plugin),
  }
}

pub fn Square.corners(self) -> List<Combination> {
  [@with_other.high, @with_other.low, @without_other.high, @without_other.low]
}

// The gap in which the plug-in is the last to be added.
pub fn step_to(rules: Rules, loaded: Combination, plugin: Text) -> Gap {
  Gap { low: rules.without(loaded, only(plugin)), high: loaded }
}
