table Name | text: Str {
  a        | "a"
  b        | "b"
  c        | "c"
  d        | "d"
}

fn set_of(names: [Name]) -> Combination { Set.of(names.map(name => copy name.text)) }

fn rules_of(needs: [(Name, Name)], exclusions: [(Name, Name)]) -> Rules {
  Rules {
    needs: needs.map(((from, to)) => Need { plugin: from.text, needed: to.text }),
    exclusions: exclusions.map(((from, to)) => Exclusion { plugin: from.text, excluded: to.text }),
  }
}

fn every_allowed(rules: Rules) -> List<Combination> {
  all = List.filled_by(16, bits => set_of(Name.all.filter(name => ((bits >> Int(name)) & 1) == 1)))
  all.filter(loaded => rules.allows(loaded))
}

test "needs are followed through other plug-ins" {
  rules = rules_of([(:a, :b), (:b, :c)], [(:d, :c)])
  expect rules.complete(only("a")) == set_of([:a, :b, :c])
  expect rules.complete(set_of([:a, :d])) is none
  expect rules.without(set_of([:a, :b, :c]), only("b")) == only("c")
}

test "a need that two plug-ins have together applies to neither by itself" {
  rules = Rules { needs: [Need { plugin: "a", needed: "c", alongside: only("b") }] }
  expect rules.allows(only("a")) and rules.allows(only("b"))
  expect rules.complete(set_of([:a, :b])) == set_of([:a, :b, :c])
  expect rules.without(set_of([:a, :b, :c]), only("c")) == only("b")
}

test "a plug-in that excludes what it needs can't be loaded" {
  expect rules_of([(:a, :b)], [(:b, :a)]).complete(only("a")) is none
}

test "plug-ins are inseparable just if no allowed combination has one without the other" (
  needs: List<(Name, Name)>,
  exclusions: List<(Name, Name)>,
) {
  rules = rules_of(needs.first_items(5), exclusions.first_items(2))
  allowed = every_allowed(rules)
  loadable = Name.all.filter(name => allowed.any(loaded => loaded.has(name.text)))
  for first in loadable {
    for second in loadable {
      expect rules.are_inseparable(first.text, second.text)
        == allowed.all(loaded => loaded.has(first.text) == loaded.has(second.text))
    }
  }
}
