// Turns a combination of plug-ins into the command that launches the application with them.

// `launch` is the command's words, with placeholders. `each` is what `{each}` stands for.
pub data Template { launch: List<Text>, each: List<Text> }

const each_word = `{each}`
const loaded_word = `{loaded}`
const omitted_word = `{omitted}`
pub const name_word = `{name}`

fn has_placeholder(word: Str) -> Bool {
  word.contains(each_word) or word.contains(loaded_word) or word.contains(omitted_word)
}

// Says why these words can't be a launch template.
pub fn launch_problem(words: [Text]) -> Text? {
  program = words.first() else return "launch needs a command"
  if has_placeholder(program) { return "the command has to begin with a program" }
  if words.any(word => word.contains(each_word) and word != each_word) {
    return "{each_word} has to be a word by itself"
  }

  if not words.any(word => has_placeholder(word)) {
    return "the command needs {each_word}, {loaded_word} or {omitted_word} to choose the plug-ins"
  }

  none
}

// What one word of the launch line stands for, as the README describes it.
spec fn Template.stands_for(self, word: Str, loaded: [Text], omitted: [Text]) -> [[u8]] {
  if word == each_word {
    return loaded.flat_map(name => @each.map(part => part.bytes.replace(name_word, name)))
  }

  between = word.bytes.text_parts(loaded_word)
  [between.map(part => part.replace(omitted_word, omitted.join(","))).join(loaded.join(","))]
}

pub fn Template.command(self, loaded: [Text], omitted: [Text]) -> List<Text> {
  claim result == @launch.flat_map(word => @stands_for(word, loaded, omitted))

  var words = List<Text>()
  for word in @launch {
    if word == each_word {
      for name in loaded {
        words.append(@each.map(part => part.replace(name_word, name)))
      }
    } else {
      words.push(with_lists(word, loaded.join(","), omitted.join(",")))
    }
  }

  words
}

// What's filled in is never searched again, since with the text around it, it could spell a
// placeholder.
fn with_lists(word: Str, loaded: Str, omitted: Str) -> Text {
  word.split_text(loaded_word).map(part => part.replace(omitted_word, omitted)).join(loaded)
}

test "each placeholder is filled in, and other braces are left alone" {
  template = Template {
    launch: ["app", `{each}`, `--on={loaded}`, `{omitted}`, `${HOME}`],
    each: ["--load", `lib/{name}.so`],
  }

  expect template.command(["a", "b c"], ["d"])
    == ["app", "--load", "lib/a.so", "--load", "lib/b c.so", "--on=a,b c", "d", `${HOME}`]
  expect template.command([], ["a", "d"]) == ["app", "--on=", "a,d", `${HOME}`]
}

test "what's filled in isn't taken for a placeholder" {
  template = Template { launch: ["app", `{{loaded}}`, `{{omitted}}`], each: [] }
  expect template.command(["omitted"], ["loaded"]) == ["app", `{omitted}`, `{loaded}`]
}
