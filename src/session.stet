// What the user has set up in the shell.
import ./history { History }
import ./pattern { Pattern, Shape }
import ./policy { NamedPolicy, Policy }
import ./report
import ./values { refuse }

// A pattern is kept in place of its crashes, so that replaying it again follows the current seed.
type Source = recorded(History) | generated(Pattern)

pub type Session {
  pub readonly policies: Map<Text, Policy>,
  pub readonly picked: Set<Text>,
  pub seed: Int,
  last_source: Source?,
}

pub fn Session.new() -> Session {
  Session { policies: Map(), picked: Set(), seed: 1, last_source: none }
}

// A new policy joins the comparison.
pub fn Session.define(edit self, name: Str, policy: Policy) {
  if not @policies.has(name) { _ = @picked.add(name) }
  @policies[name] = policy
}

pub fn Session.require_policy(self) {
  if @policies.is_empty() {
    refuse("there's no policy yet, so define one with: policy NAME")
  }
}

pub fn Session.pick(edit self, names: [Text]) {
  claim if fails { identical(self, old self) }

  if names.is_empty() { refuse("pick at least one policy") }
  for name in names {
    if not @policies.has(name) { refuse("there's no policy named '{name}'") }
  }

  @picked = Set.of(names)
}

// Returns the picked policies, in the order in which they were defined.
pub fn Session.compared(self) -> List<NamedPolicy> {
  @policies.filter_map((name, policy) => if @picked.has(name) {
    NamedPolicy { name, policy }
  } else {
    none
  })
}

// Returns the report for a list of times or a pattern, or with no words for the last one again.
pub fn Session.replay(edit self, words: [Text]) -> Text uses nothing {
  claim if fails { identical(self, old self) }

  policies = @compared()
  if policies.is_empty() {
    refuse("there's no policy yet, so define one with: policy NAME")
  }

  source = read_source(words)
    else @last_source
    else refuse("give crash times or a pattern, as in: replay 0s 5s 20s, or: replay steady")
  text = match source {
    :recorded(crashes) => {
      heading = "{crashes.crashes.size.with_noun("crash", "crashes")}, seed {@seed}"
      "{heading}\n\n{report.render(policies, crashes, @seed)}"
    }
    :generated(pattern) => {
      heading = "{pattern.describe()}, seed {@seed}"
      "{heading}\n\n{report.render(policies, pattern.generate(@seed), @seed)}"
    }
  }

  @last_source = source
  text
}

fn read_source(words: [Text]) -> Source? {
  first = try words.first()
  if Shape.from_name(first) is some(shape) {
    return :generated(pattern.read_pattern(shape, words[1..]))
  }

  if first.bytes.all(byte => byte.is_letter()) {
    refuse("'{first}' isn't one of these patterns: {Shape.all.map(shape => shape.name).join(", ")}")
  }

  :recorded(history.read_list(words))
}
