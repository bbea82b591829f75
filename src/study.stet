// Reads a study file, which says how to launch the application and what its plug-ins are.
import settings
import shlex
import time
import ./rules {
  Combination, Exclusion, Need, Rules, can_be_loaded, can_run_together, go_together,
  has_no_joint_needs, only, respects,
}
import ./settling { Criteria, Window }
import ./template { Template }

pub data Study {
  template: Template,
  plugins: List<Text>,  // In the file's order, which is also the order that they're passed in.
  rules: Rules,
  in_use: Combination,  // What the studio loads today.
  criteria: Criteria = Criteria {},
  timeout: Duration = 60s,    // How long a trial has to settle.
  watch_time: Duration = 2m,  // How long a watch stays once it has settled.
  detaches: Bool = false,     // Whether the command exits, and leaves the application running.
}

// A need that a file states belongs to one plug-in, and is for one that's declared.
pub spec fn Study.has_plain_needs(self) -> Bool {
  has_no_joint_needs(@rules) and every need in @rules.needs { @plugins.has(need.needed) }
}

pub data Mistake { line_number: Int?, message: Text }

type BadLine { message: Text }

type Clause = needs | excludes | unused

pub fn parse(text: Str) -> Study {
  claim if succeeds { result.has_plain_needs() }
  claim if succeeds { result.watch_time >= result.criteria.window }

  var study = Study {
    template: Template { launch: [], each: [template.name_word] },
    plugins: [],
    rules: Rules {},
    in_use: Set(),
  }

  var keyword_lines = Map<Text, Int>(), first_mentions = Map<Text, Int>()
  for index, line in text.trim_prefix("\u{feff}").lines() {
    invariant every need in study.rules.needs { first_mentions.has(need.needed) }

    line_number = index + 1
    words = shlex.split(line, skip_comments: true)
      else fail Mistake { line_number, message: "a quote is left open, or the line ends with \\" }
    keyword = words.first() else continue
    {
      if keyword == "plugin" {
        for name in study.add_plugin(words[1..]) {
          _ = first_mentions.get_or_insert(name, line_number)
        }
      } else if not keyword_lines.has(keyword) {
        keyword_lines[keyword] = line_number
        study.set(keyword, words[1..])
      } else {
        fail BadLine { message: "{keyword} is given twice" }
      }
    } catch bad {
      fail Mistake { line_number, message: bad.message }
    }
  }

  for name, line_number in first_mentions {
    if not study.plugins.has(name) {
      fail Mistake { line_number, message: "no plug-in is named {name}" }
    }
  }

  if study.watch_time < study.criteria.window {
    if keyword_lines.get("watch") is some(line_number) {
      fail Mistake {
        line_number,
        message: "watch can't be shorter than the window, {study.criteria.window}",
      }
    }

    study.watch_time = study.criteria.window
  }

  if study.whole_file_problem() is some(message) { fail Mistake { line_number: none, message } }
  study
}

fn Study.whole_file_problem(self) -> Text? {
  if @template.launch.is_empty() { return "there's no launch line" }
  if @plugins.is_empty() { return "there's no plugin line" }
  if @timeout <= @criteria.warmup + @criteria.window {
    return "the timeout, {@timeout}, has to be longer than the warmup and the window together"
  }

  none
}

// Reads the words of a line such as `plugin a needs b c excludes d unused`. Returns the other
// plug-ins that it names, which may be declared further down.
fn Study.add_plugin(edit self, words: [Text]) -> List<Text> {
  claim if succeeds {
    every need in @rules.needs {
      (old @rules.needs).has(need) or (need.alongside.is_empty() and result.has(need.needed))
    }
  }

  plugin = words.first() else fail BadLine { message: "plugin needs a name" }
  if not is_name(plugin) {
    fail BadLine {
      message: "a name can't be empty, be needs, excludes or unused, or have , \{ or } in it",
    }
  }

  if @plugins.has(plugin) { fail BadLine { message: "{plugin} is declared twice" } }
  @plugins.push(plugin)
  if not words.has("unused") { @in_use.add(plugin) }

  var clause: Clause? = none, others = List<Text>()
  for at in 1..words.size {
    word = words[at]
    if Clause.from_name(word) is some(next) {
      has_name_after = words.get(at + 1) is some(following) and Clause.from_name(following) is none
      if next is not :unused and not has_name_after {
        fail BadLine { message: "{word} has to be followed by a plug-in" }
      }

      clause = next
      continue
    }

    match clause {
      some(:needs) => @rules.needs.push(Need { plugin, needed: word })
      some(:excludes) => @rules.exclusions.push(Exclusion { plugin, excluded: word })
      else => fail BadLine { message: "expected needs or excludes before {word}" }
    }

    others.push(word)
  }

  others
}

// A comma would split a name in a list, and braces could be taken for a placeholder.
fn is_name(word: Str) -> Bool {
  not word.is_empty()
    and Clause.from_name(word) is none
    and not word.chars.any(c => c is ',' | '{' | '}' or c.is_unsafe_to_print())
}

fn Study.set(edit self, keyword: Str, words: [Text]) {
  match keyword {
    "launch" => {
      if template.launch_problem(words) is some(message) { fail BadLine { message } }
      @template.launch = copy words
    }
    "each" => {
      if not words.any(word => word.contains(template.name_word)) {
        fail BadLine { message: "each needs {template.name_word} somewhere after it" }
      }

      @template.each = copy words
    }
    "detaches" => {
      if not words.is_empty() { fail BadLine { message: "detaches takes nothing after it" } }
      @detaches = true
    }
    "warmup" => @criteria.warmup = duration_of(keyword, words)
    "window" => @criteria.window = Window.of(duration_of(keyword, words))
      else fail BadLine { message: "window has to be at least 100ms" }
    "timeout" => @timeout = duration_of(keyword, words)
    "watch" => @watch_time = duration_of(keyword, words)
    "memory-wobble" => @criteria.memory_wobble_kib = kib_of(keyword, words)
    "thread-wobble" => @criteria.thread_wobble = count_of(keyword, words)
    "cpu-wobble" => @criteria.cpu_wobble_percent = count_of(keyword, words)
    else => fail BadLine { message: "{keyword} isn't a keyword" }
  }
}

fn duration_of(keyword: Str, words: [Text]) -> Duration {
  if words is [word] and time.parse_duration(word) is some(duration) and duration >= 0s {
    return duration
  }

  fail BadLine { message: "{keyword} needs a length of time, such as 500ms, 5s or 2m" }
}

fn kib_of(keyword: Str, words: [Text]) -> Size {
  if words is [word] and settings.SizeBase.binary.parse_size(word) is some(bytes) {
    return bytes / 1024
  }

  fail BadLine { message: "{keyword} needs a size, such as 512K or 4M" }
}

fn count_of(keyword: Str, words: [Text]) -> Size {
  if words is [word] and word.to_int() is some(number) and Size.of(number) is some(count) {
    return count
  }

  fail BadLine { message: "{keyword} needs a whole number, 0 or more" }
}

// The combination's plug-ins, in the file's order.
pub fn Study.names(self, combination: Combination) -> List<Text> {
  claim every name: Text {
    result.has(name) == (@plugins.has(name) and combination.has(name))
  }

  claim if @has_plain_needs() and respects(@rules, combination) { can_run_together(@rules, result) }

  @plugins.filter(name => combination.has(name))
}

// Returns the first of the names that isn't a plug-in's.
pub fn Study.first_unknown(self, names: [Text]) -> Text? {
  names.first_where(name => not @plugins.has(name))
}

// The program and its arguments.
pub fn Study.command(self, loaded: Combination) -> List<Text> {
  claim result == @template.command(
    @plugins.filter(name => loaded.has(name)),
    @plugins.filter(name => not loaded.has(name)),
  )

  @template.command(@names(loaded), @plugins.filter(name => not loaded.has(name)))
}

pub spec fn Study.is_testable(self, name: Text) -> Bool {
  @plugins.has(name) and can_be_loaded(@rules, name)
}

spec fn are_grouped(rules: Rules, plugins: [Text], groups: [List<Text>]) -> Bool {
  (every group in groups {
    group.size > 0 and every name in group {
      plugins.has(name) and can_be_loaded(rules, name) and go_together(rules, group[0], name)
    }
  })
    and (every name in plugins {
      if can_be_loaded(rules, name) {
        any group in groups { group.has(name) }
      }
    })
    and every second in 0..groups.size {
      every first in 0..second { not go_together(rules, groups[first][0], groups[second][0]) }
    }
}

// The plug-ins that can be loaded, with those that can never be tested apart in one group.
pub fn Study.groups(self) -> List<List<Text>> {
  claim every group in result {
    group.size > 0 and every name in group { @is_testable(name) }
  }

  claim every name in @plugins {
    if @is_testable(name) {
      any group in result { group.has(name) }
    }
  }

  // A plug-in's group has all that can never be tested apart from it, and nothing else.
  claim every group in result {
    every member in group {
      every name in @plugins {
        if @is_testable(name) { group.has(name) == go_together(@rules, member, name) }
      }
    }
  }

  // None is in two groups.
  claim every second in 0..result.size {
    every first in 0..second {
      every name in result[first] { not result[second].has(name) }
    }
  }

  var groups = List<List<Text>>()
  for done, name in @plugins {
    invariant are_grouped(@rules, @plugins[..done], groups)

    if not @rules.can_load(name) { continue }
    proof rules.brings_itself(@rules, name)
    if groups.find_where(group => @rules.are_inseparable(group[0], name)) is some(at) {
      groups[at].push(name)
    } else {
      groups.push([name])
    }
  }

  groups
}

// The smallest combination that has each group, in the order of `groups`.
pub fn Study.singles(self) -> List<Combination> {
  @groups().filter_map(group => @rules.complete(only(group[0])))
}

// Two groups, each named by its first plug-in, and the smallest combination that has both.
pub data Pair { first: Text, second: Text, loaded: Combination }

// The pairs of groups that can be loaded together, and where neither needs the other.
pub fn Study.pairs(self) -> List<Pair> {
  leaders = @groups().map(group => (group[0], @rules.with_needs(only(group[0]))))
  var pairs = List<Pair>()
  for at, (second, with_second) in leaders {
    for (first, with_first) in leaders[..at] {
      if with_first.has(second) or with_second.has(first) { continue }
      loaded = @rules.complete(with_first.union(with_second)) else continue
      pairs.push(Pair { first, second, loaded })
    }
  }

  pairs
}

// Leaves out each half of the optional plug-ins, then each quarter, and so on down to each one.
pub fn Study.cut_down(self, whole: Combination, optional: Combination) -> List<Combination> {
  names = @names(optional)
  var cuts = List<Combination>(), chunk_size = names.size
  while chunk_size > 1 {
    chunk_size = chunk_size.ceil_div(2)
    for chunk in names.chunks(chunk_size) { cuts.push(@rules.without(whole, Set.of(chunk))) }
  }

  cuts
}

// What a removal takes out of the set in use, and what it leaves.
pub data Split { removed: Combination, left: Combination }

// The plug-ins that need the unwanted ones go with them.
pub fn Study.split(self, unwanted: Combination) -> Split {
  left = @rules.without(@in_use, unwanted)
  Split { removed: @in_use.difference(left), left }
}

// Says which rule the combination breaks.
pub fn Study.objection(self, loaded: Combination) -> Text? {
  if @rules.unmet_need(loaded) is some(need) { return "{need.plugin} needs {need.needed}" }
  exclusion = try @rules.broken_exclusion(loaded)
  "{exclusion.plugin} excludes {exclusion.excluded}"
}

// Says why there's no present state to predict savings from.
pub fn Study.in_use_problem(self) -> Text? {
  objection = try @objection(@in_use)
  "the plug-ins in use can't all be loaded, since {objection}, so mark one as unused"
}
