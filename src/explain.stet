// Puts a line of succession into words.
import ./law { Law }
import ./lines { Line }
import ./succession { Bar, Claimant }
import ./world { PersonId, World }

// A name is free again once its bearer has died, so the dead are told apart by their years.
pub fn name(world: World, id: PersonId) -> Text {
  person = world.person(id)
  if person.died is some(died) { "{person.name} ({person.born}-{died})" } else { person.name }
}

// Returns what a claimant is to the holder, such as "great-niece".
pub fn relation(world: World, claimant: Claimant) -> Text {
  is_male = world.person(claimant.person).sex is :male
  (child, parent) = if is_male { ("son", "father") } else { ("daughter", "mother") }
  (nephew, uncle) = if is_male { ("nephew", "uncle") } else { ("niece", "aunt") }
  match (claimant.route.up, claimant.route.descent.size) {
    (0, down) => lineal(child, down)
    (up, 0) => lineal(parent, up)
    (1, 1) => if is_male { "brother" } else { "sister" }
    (1, down) => "great-".repeat(down - 2) + nephew
    (up, 1) => "great-".repeat(up - 2) + uncle
    (up, down) => cousin(min(up, down) - 1, (up - down).abs())
  }
}

fn lineal(word: Str, generations: Int) -> Text {
  if generations == 1 { word } else { "great-".repeat(generations - 2) + "grand{word}" }
}

fn cousin(degree: Int, removed: Int) -> Text {
  if degree > 3 or removed > 2 { return "distant cousin" }
  ordinal = ["first", "second", "third"][degree - 1]
  removal = ["", " once removed", " twice removed"][removed]
  "{ordinal} cousin{removal}"
}

// Returns why the claimant at position `at` stands there.
pub fn place(world: World, law: Law, line: Line, at: Size) -> Text {
  if at > 0 {
    return "After {name(world, line.claimants[at - 1].person)}, as {gap(world, law, line, at)}."
  }

  if line.dealt_to is some(branch) { return "First, as {why_dealt(world, branch.head)}." }
  second = line.claimants.get(1) else return "First, as nobody else is living and eligible."
  "First, ahead of {name(world, second.person)}, as {gap(world, law, line, 1)}."
}

// Returns why the claimant at position `at` follows the one before.
fn gap(world: World, law: Law, line: Line, at: Size) -> Text {
  (ahead, behind) = (line.claimants[at - 1], line.claimants[at])
  if line.dealt_to is some(branch) and branch.has(ahead) and not branch.has(behind) {
    why_dealt(world, branch.head)
  } else if law.order is :seniority {
    precedence(world, law, ahead.person, behind.person)
  } else {
    descent(world, law, ahead, behind)
  }
}

fn why_dealt(world: World, head: PersonId) -> Text {
  "the titles are divided among siblings, and this one falls to the line of {name(world, head)}"
}

// Explains the first difference between two routes.
fn descent(world: World, law: Law, ahead: Claimant, behind: Claimant) -> Text {
  (first, second) = (ahead.route, behind.route)
  (near, far) = (name(world, first.ancestor), name(world, second.ancestor))
  if first.up < second.up {
    return "the line of {near} is nearer than the rest of the line of {far}"
  }

  if first.ancestor != second.ancestor {
    reason = precedence(world, law, first.ancestor, second.ancestor)
    return "the line of {near} comes first: {reason}"
  }

  if second.descent.is_empty() { return "the holder's ancestors follow their own descendants" }
  for at, one in first.descent {
    other = second.descent[at]
    if one == other { continue }
    reason = precedence(world, law, one, other)
    return if one == ahead.person {
      reason
    } else {
      "the line of {name(world, one)} comes first: {reason}"
    }
  }

  "a claimant comes before their own descendants"
}

fn precedence(world: World, law: Law, ahead: PersonId, behind: PersonId) -> Text {
  (first, second) = (world.person(ahead), world.person(behind))
  if first.sex != second.sex and law.sexes is :men_first | :women_first {
    favored = if first.sex is :male { "men" } else { "women" }
    return "the law favors {favored}, so {name(world, ahead)} precedes {name(world, behind)}"
  }

  comparison = match (law.order is :youngest, first.born == second.born) {
    (false, false) => "is older than"
    (true, false) => "is younger than"
    (false, true) => "was born earlier in the year than"
    (true, true) => "was born later in the year than"
  }

  "{name(world, ahead)} {comparison} {name(world, behind)}"
}

pub table bar(reason: Bar) -> Str {
  :dead             => "Has died."
  :not_of_the_blood => "Doesn't descend from the realm's founder."
  :renounced        => "Has renounced all claims in this realm."
  :wrong_sex        => "The law bars their sex, though a claim may pass through them."
  :under_age        => "The law bars anyone under 16."
}
