// The game's grammar. The screen prints the same value that the hound reads by, so the two can't
// drift apart.

// The job that a word does in a sentence. The grammar and the trails show it by its label.
pub table Role | label: Str | meaning: Str           | example: Str {
  the          | "the"      | "the article"          | "THE dog"
  that         | "that"     | "a relative pronoun"   | "ducks THAT fish"
  adj          | "adj"      | "an adjective"         | "the OLD dog"
  noun         | "noun"     | "a singular noun"      | "the SHIP"
  nouns        | "nouns"    | "a plural noun"        | "the BOATS"
  folk         | "folk"     | "a noun for people"    | "the OLD"
  verb         | "verb"     | "a plural verb"        | "people FISH"
  verbs        | "verbs"    | "a singular verb"      | "the dog HUNTS"
  did          | "did"      | "a past-tense verb"    | "the dog RACED"
  done         | "done"     | "a passive participle" | "(that was) RACED"
  prep         | "prep"     | "a preposition"        | "PAST the barn"
  stop         | "."        | "the full stop"        | ""
}

// A rule holds the rules that it uses, so none can use itself, and no sentence can be padded
// without end.
pub type Pattern =
  | word(Role)
  | optional(Pattern)
  | then(Pattern, Pattern)
  | either(Pattern, Pattern)
  | rule(Text, Pattern)

fn sequence(parts: [Pattern]) -> Pattern {
  require parts.size > 0

  if parts.size == 1 { parts[0] } else { :then(parts[0], sequence(parts[1..])) }
}

fn maybe(role: Role) -> Pattern { :optional(:word(role)) }

const one = Pattern.rule("One", sequence([:word(:the), maybe(:adj), maybe(:noun), :word(:noun)]))

const many = Pattern.rule(
  "Many",
  :either(
    sequence([maybe(:the), maybe(:adj), maybe(:noun), :word(:nouns)]),
    :then(:word(:the), :word(:folk)),
  ),
)

const thing = Pattern.rule("Thing", :either(one, many))
const place = Pattern.rule("Place", :then(:word(:prep), thing))
const tag = Pattern.rule("Tag", :then(:word(:done), :optional(place)))

fn action(name: Str, present: Role) -> Pattern {
  :rule(name, sequence([:either(:word(present), :word(:did)), :optional(thing), :optional(place)]))
}

fn clause(subject: Pattern, deed: Pattern) -> Pattern {
  sequence([subject, :optional(:either(tag, :then(:word(:that), deed))), deed, :word(:stop)])
}

pub const sentence = Pattern.rule(
  "Sentence",
  :either(clause(one, action("Does", :verbs)), clause(many, action("Do", :verb))),
)

// A rule as it's displayed, with one line for each form that it can take.
pub data PrintedRule { name: Text, forms: List<Text> }

// Returns every rule that `pattern` uses, once each, in the order that a reader meets them.
pub fn printed_rules(pattern: Pattern) -> List<PrintedRule> {
  var rules = List<PrintedRule>()
  collect_rules(pattern, edit rules)
  rules
}

fn collect_rules(pattern: Pattern, edit rules: List<PrintedRule>) {
  match pattern {
    :word(_) => {}
    :optional(inner) => collect_rules(inner, edit rules)
    :then(first, second) | :either(first, second) => {
      collect_rules(first, edit rules)
      collect_rules(second, edit rules)
    }
    :rule(name, body) => {
      rules.push_unique(PrintedRule { name, forms: printed_forms(body) })
      collect_rules(body, edit rules)
    }
  }
}

// Alternatives share a line unless one of them has several parts.
fn printed_forms(body: Pattern) -> List<Text> {
  if body is :either(first, second) and first is :then(_, _) {
    return printed_forms(first) + printed_forms(second)
  }

  [printed(body)]
}

fn printed(pattern: Pattern) -> Text {
  match pattern {
    :word(role) => role.label
    :optional(inner) => "[{printed(inner)}]"
    :then(first, second) => "{printed_part(first)} {printed_part(second)}"
    :either(first, second) => "{printed_choice(first)}|{printed_choice(second)}"
    :rule(name, _) => name
  }
}

fn printed_choice(choice: Pattern) -> Text {
  if choice is :then(_, _) { "({printed(choice)})" } else { printed(choice) }
}

fn printed_part(part: Pattern) -> Text {
  if part is :either(_, _) { "({printed(part)})" } else { printed(part) }
}
