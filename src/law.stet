// The inheritance rules that a host gives a realm.
import json { Json }

// `eldest` and `youngest` rank siblings, and each sibling's descendants come before the next
// sibling. `seniority` ignores the family tree, and ranks everyone of the blood by age.
pub type Order = eldest | youngest | seniority

pub type Sexes = equal | men_first | women_first | men_only | women_only

// Whether a holder's titles all go to one heir, or are dealt out among siblings.
pub type Division = together | divided

pub data Law {
  order: Order,
  sexes: Sexes = :equal,
  lands: Division = :together,
  adults_only: Bool = false,
}

pub Law is Json
