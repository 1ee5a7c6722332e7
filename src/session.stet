// What the user has set up in the shell.
import ./policy { NamedPolicy, Policy }
import ./report
import ./source { Source, read_source }
import ./values { refuse }
import ./words { ReplayRequest }

pub type Session {
  pub readonly policies: Map<Text, Policy>,
  pub readonly picked: Set<Text>,
  pub seed: Int,
  last_source: Source?,
}
  // Once there's a policy, there's always one to compare.
  claim every name in @picked { @policies.has(name) }
  claim @picked.is_empty() == @policies.is_empty()

pub fn Session.new() -> Session {
  Session { policies: Map(), picked: Set(), seed: 1, last_source: none }
}

// A new policy joins the comparison.
pub fn Session.define(edit self, name: Str, policy: Policy) {
  claim @policies.get(name) == policy
  claim @picked.has(name) == ((old @picked).has(name) or not (old @policies).has(name))
  claim every other: Text {
    other == name
      or (@policies.get(other) == (old @policies).get(other)
        and @picked.has(other) == (old @picked).has(other))
  }

  claim @seed == old @seed and identical(@last_source, old @last_source)

  if not @policies.has(name) { _ = @picked.add(name) }
  @policies[name] = policy
}

pub fn Session.require_policy(self) {
  if @policies.is_empty() {
    refuse("there's no policy yet, so define one with: policy NAME")
  }
}

pub fn Session.pick(edit self, names: [Text]) {
  claim if fails { identical(self, old self) }
  claim succeeds == (not names.is_empty() and names.all(name => @policies.has(name)))
  claim if succeeds {
    every name: Text { @picked.has(name) == names.has(name) }
  }

  claim identical(@policies, old @policies)
  claim @seed == old @seed and identical(@last_source, old @last_source)

  if names.is_empty() { refuse("pick at least one policy") }
  for name in names {
    if not @policies.has(name) { refuse("there's no policy named '{name}'") }
  }

  @picked = Set.of(names)
}

// Returns the picked policies, in the order in which they were defined.
pub fn Session.compared(self) -> List<NamedPolicy> {
  claim every named in result {
    @picked.has(named.name) and @policies.get(named.name) == named.policy
  }

  claim every name in @picked { result.any(named => named.name == name) }
  claim every at in 0..result.size {
    every before in 0..at { result[before].name != result[at].name }
  }

  @policies.filter_map((name, policy) => if @picked.has(name) {
    NamedPolicy { name, policy }
  } else {
    none
  })
}

// Returns the report for a list of times, a pattern, or the last of those again.
pub fn Session.replay(edit self, request: ReplayRequest) -> Text uses nothing {
  claim if fails { identical(self, old self) }
  claim identical(@policies, old @policies)
    and identical(@picked, old @picked)
    and @seed == old @seed

  // Nothing that was run before can change a report, except by giving the crashes to replay again.
  claim if succeeds {
    @last_source is some(source)
      and source == (read_source(request) else old @last_source)
      and result == report_on(source, (old self).compared(), @seed)
  }

  @require_policy()
  source = read_source(request)
    else @last_source
    else refuse("give crash times or a pattern, as in: replay 0s 5s 20s, or: replay steady")
  text = report_on(source, @compared(), @seed)
  @last_source = source
  text
}

fn report_on(source: Source, policies: [NamedPolicy], seed: Int) -> Text uses nothing {
  // The start-up time reaches the timelines, for a pattern as for a list.
  claim if succeeds {
    result.ends_with(report.render(policies, source.history(seed), source.startup_time, seed))
  }

  tables = report.render(policies, source.history(seed), source.startup_time, seed)
  "{source.describe()}, seed {seed}\n\n{tables}"
}
