import ./pretend { study_of }

fn set_of(names: Str) -> Combination { Set.of(names.words().map(name => copy name)) }

fn tangled() -> Study {
  study_of(["a needs d", "b needs c", "c needs b", "d", "e needs a b", "f"])
}

test "a gap is halved in the study's order, with what each plug-in needs" {
  expect Gap { low: Set(), high: set_of("a b c d e f") }.middle(tangled()) == set_of("a b c d")
  expect Gap { low: Set(), high: set_of("a d") }.middle(tangled()) == set_of("d")
}

test "a gap has an allowed middle unless it's one plug-in or combined group" {
  (study, way) = (tangled(), each(0..ways))
  allowed = pretend.subsets(study.plugins).filter(loaded => study.rules.allows(loaded))
  for high in allowed {
    for low in allowed.filter(low => low != high and high.has_all(low)) {
      gap = Gap { low, high }
      is_step = high.difference(low).size == 1 or high.difference(low) == set_of("b c")
      expect (gap.only_plugin(study) is not none) == is_step
      expect (gap.middle(study, way) is none) == is_step
      if gap.middle(study, way) is some(middle) {
        expect allowed.has(middle) and high.has_all(middle) and middle.has_all(low)
        expect middle != low and middle != high
      }
    }
  }
}
