// What an engineer has chosen at a check-in, and not yet saved.
import ../../share/checks { Check }
import ../../share/findings { Finding, Subject }

// `check` is the row as it was when the finding was chosen, since it may leave the check-in.
pub data Choice { check: Check, finding: Finding }

// `verdict_count` is how many the section had when the check-in was opened, or last stopped.
// `given_up` has the rows that left, and that a save has been stopped for.
pub type Choices {
  pub verdict_count: Int,
  chosen: Map<Subject, Choice> = Map(),
  given_up: Set<Subject> = Set(),
}

pub fn Choices.new(verdict_count: Int) -> Choices { Choices { verdict_count } }

pub fn Choices.finding_for(self, check: Check) -> Finding? { @chosen.get(check.subject)?.finding }

pub fn Choices.toggle(edit self, check: Check, finding: Finding) {
  if @finding_for(check) == finding {
    _ = @chosen.swap_remove(check.subject)
  } else {
    @chosen[check.subject] = Choice { check, finding }
  }
}

// Gives the choices whose rows aren't among `checks`.
pub fn Choices.stranded(self, checks: [Check]) -> List<Choice> {
  present = Set.of(checks.map(it => it.subject))
  @chosen.filter((subject, _) => not present.has(subject)).values()
}

// Gives the rows' choices in order, and then any that are stranded, for the server to refuse.
pub fn Choices.to_send(self, checks: [Check]) -> List<Choice> {
  claim every _, choice in @chosen { result.has(choice) or @given_up.has(choice.check.subject) }

  checks.filter_map(it => copy @chosen.get(it.subject))
    + @stranded(checks).filter(it => not @given_up.has(it.check.subject))
}

// Stops sending the stranded choices. Returns the labels of those that are news to the engineer.
pub fn Choices.give_up_stranded(edit self, checks: [Check]) -> List<Text> {
  var labels = List<Text>()
  for choice in @stranded(checks) {
    if @given_up.add(choice.check.subject) { labels.push(choice.check.label) }
  }

  labels
}
