// What a person's stored `blood` means. Only claims use this.
import ./world { Person, RealmId }

// Parents come before their children, who have all of their blood. Only a founder has any other.
pub spec fn is_family_tree(people: [Person]) -> Bool {
  every at in 0..people.size {
    inherits_all_blood(people, at) and invents_no_blood(people, at)
  }
}

spec fn inherits_all_blood(people: [Person], at: Int) -> Bool {
  person = people.get(at) else return false
  every parent in person.parents {
    Int(parent) < at
      and people.get(Int(parent)) is some(elder)
      and every realm in elder.blood { person.blood.has(realm) }
  }
}

spec fn invents_no_blood(people: [Person], at: Int) -> Bool {
  person = people.get(at) else return false
  every realm in person.blood {
    is_founder(people, realm, at)
      or any parent in person.parents { has_blood(people, realm, Int(parent)) }
  }
}

pub spec fn has_blood(people: [Person], realm: RealmId, at: Int) -> Bool {
  0 <= at < people.size and people[at].blood.has(realm)
}

// A realm's founder is the first person to have its blood. `founding.found` says who that is.
pub spec fn is_founder(people: [Person], realm: RealmId, at: Int) -> Bool {
  has_blood(people, realm, at) and every earlier in 0..at { not people[earlier].blood.has(realm) }
}

// Whether the person at position `at` is `ancestor`, or their child, grandchild and so on.
pub spec fn descends_from(people: [Person], at: Int, ancestor: Int) -> Bool {
  decreases max(at, 0)

  person = people.get(at) else return false
  at == ancestor or any parent in person.parents {
    Int(parent) < at and descends_from(people, Int(parent), ancestor)
  }
}

pub proof fn blood_is_descent(people: [Person], realm: RealmId, founder: Int, at: Int) {
  require is_family_tree(people), is_founder(people, realm, founder), 0 <= at < people.size
  decreases at

  claim people[at].blood.has(realm) == descends_from(people, at, founder)

  prove every parent in people[at].parents {
    people[Int(parent)].blood.has(realm) == descends_from(people, Int(parent), founder)
  } by {
    blood_is_descent(people, realm, founder, Int(parent))
  }
}

// Everyone in `was` is still in `now`, with the same birth, parents, blood and house.
pub spec fn keeps_lineage(was: [Person], now: [Person]) -> Bool {
  was.size <= now.size and every at in 0..was.size {
    now[at].born == was[at].born
      and now[at].parents == was[at].parents
      and now[at].blood == was[at].blood
      and now[at].house == was[at].house
  }
}

// A change to anything else leaves a family tree as it is, and only newcomers need a proof.
pub proof fn stays_a_family_tree(was: [Person], now: [Person]) {
  require is_family_tree(was), keeps_lineage(was, now)
  require every at in was.size..now.size {
    inherits_all_blood(now, at) and invents_no_blood(now, at)
  }

  claim is_family_tree(now)
}
