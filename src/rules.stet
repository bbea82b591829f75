// Which combinations of plug-ins may be loaded.

// The names of the plug-ins that are loaded together.
pub type Combination = Set<Text>

// A need applies only while all of `alongside` are loaded too. One that a study states has none.
pub data Need { plugin: Text, needed: Text, alongside: Combination = Set() }

// An exclusion works both ways, whichever plug-in states it.
pub data Exclusion { plugin: Text, excluded: Text }

pub data Rules { needs: List<Need> = [], exclusions: List<Exclusion> = [] }

pub spec fn meets_needs(rules: Rules, loaded: Combination) -> Bool {
  every need in rules.needs {
    if loaded.has(need.plugin) and is_within(need.alongside, loaded) { loaded.has(need.needed) }
  }
}

pub spec fn has_no_joint_needs(rules: Rules) -> Bool {
  every need in rules.needs { need.alongside.is_empty() }
}

pub spec fn respects(rules: Rules, loaded: Combination) -> Bool {
  meets_needs(rules, loaded) and every exclusion in rules.exclusions {
    not (loaded.has(exclusion.plugin) and loaded.has(exclusion.excluded))
  }
}

// Rule 1 in NOTES.md, for the names that a command gives the application.
pub spec fn can_run_together(rules: Rules, given: [Text]) -> Bool {
  (every need in rules.needs {
    if given.has(need.plugin) { given.has(need.needed) }
  })
    and every rule in rules.exclusions { not (given.has(rule.plugin) and given.has(rule.excluded)) }
}

spec fn is_within(part: Combination, whole: Combination) -> Bool {
  every name in part { whole.has(name) }
}

// No combination that meets the needs has the plug-in without the other.
pub spec fn always_brings(rules: Rules, plugin: Text, other: Text) -> Bool {
  opaque
  every loaded: Combination {
    if meets_needs(rules, loaded) and loaded.has(plugin) { loaded.has(other) }
  }
}

pub spec fn go_together(rules: Rules, first: Text, second: Text) -> Bool {
  always_brings(rules, first, second) and always_brings(rules, second, first)
}

pub spec fn can_be_loaded(rules: Rules, plugin: Text) -> Bool {
  opaque
  any loaded: Combination { respects(rules, loaded) and loaded.has(plugin) }
}

proof fn brings_in_turn(rules: Rules, first: Text, second: Text, third: Text) {
  about always_brings(rules, first, second), always_brings(rules, second, third)
  claim if always_brings(rules, first, second) and always_brings(rules, second, third) {
    always_brings(rules, first, third)
  }
}

pub proof fn brings_itself(rules: Rules, plugin: Text) {
  claim always_brings(rules, plugin, plugin)
}

pub fn Rules.unmet_need(self, loaded: Combination) -> Need? {
  @needs.first_where(
    need => loaded.has(need.plugin)
      and not loaded.has(need.needed)
      and loaded.has_all(need.alongside)
  )
}

pub fn Rules.broken_exclusion(self, loaded: Combination) -> Exclusion? {
  @exclusions.first_where(rule => loaded.has(rule.plugin) and loaded.has(rule.excluded))
}

pub fn Rules.allows(self, loaded: Combination) -> Bool {
  claim result == respects(self, loaded)

  @unmet_need(loaded) is none and @broken_exclusion(loaded) is none
}

// Adds all that the wanted plug-ins need, directly or through others, and nothing else.
pub fn Rules.with_needs(self, wanted: Combination) -> Combination {
  claim meets_needs(self, result) and is_within(wanted, result)
  claim every other: Combination {
    if meets_needs(self, other) and is_within(wanted, other) { is_within(result, other) }
  }

  var loaded = copy wanted
  loop {
    need = @unmet_need(loaded) else return loaded
    loaded.add(need.needed)
  }
}

// Returns the smallest allowed combination that has the wanted plug-ins, or none if none has them.
pub fn Rules.complete(self, wanted: Combination) -> Combination? {
  claim if result is some(loaded) { respects(self, loaded) and is_within(wanted, loaded) }
  claim every other: Combination {
    if respects(self, other) and is_within(wanted, other) {
      result is some(loaded) and is_within(loaded, other)
    }
  }

  loaded = @with_needs(wanted)
  if @broken_exclusion(loaded) is none { loaded } else { none }
}

// Takes out the unwanted plug-ins, and those that can't be loaded without them.
pub fn Rules.without(self, loaded: Combination, unwanted: Combination) -> Combination {
  claim meets_needs(self, result)
  claim if respects(self, loaded) { respects(self, result) }
  claim every name in result { loaded.has(name) and not unwanted.has(name) }

  // Nothing goes that could have stayed. A need that several have together leaves a choice.
  claim every other: Combination {
    if has_no_joint_needs(self)
        and meets_needs(self, other)
        and (every name in other { loaded.has(name) and not unwanted.has(name) }) {
      is_within(other, result)
    }
  }

  var kept = loaded.difference(unwanted)
  loop {
    invariant every name in kept { loaded.has(name) and not unwanted.has(name) }
    invariant every other: Combination {
      if has_no_joint_needs(self)
          and meets_needs(self, other)
          and (every name in other { loaded.has(name) and not unwanted.has(name) }) {
        is_within(other, kept)
      }
    }

    need = @unmet_need(kept) else return kept
    kept.swap_remove(need.plugin)
  }
}

pub fn Rules.can_load(self, plugin: Str) -> Bool {
  claim result == can_be_loaded(self, plugin)

  @complete(only(plugin)) is not none
}

// Whether every allowed combination has both plug-ins or neither, because each needs the other.
pub fn Rules.are_inseparable(self, first: Str, second: Str) -> Bool {
  claim result == go_together(self, first, second)

  @with_needs(only(first)).has(second) and @with_needs(only(second)).has(first)
}

// Leaves out each plug-in that another of these brings with it, unless each needs the other.
pub fn Rules.heads(self, plugins: Combination) -> Combination {
  plugins.filter(
    name => not plugins.any(
      other => @with_needs(only(other)).has(name) and not @are_inseparable(name, other)
    )
  )
}

pub fn only(name: Str) -> Combination {
  var combination = Set<Text>()
  combination.add(name)
  combination
}
