// The charters that the server's tests send. A draft has its own types, apart from charter.stet's,
// so that it can be invalid, or leave a field out.
import json { Json }

pub data Draft is Json { name: Text, seed: Int?, years: Int?, realms: List<RealmDraft> }
pub data RealmDraft { name: Text, law: LawDraft, lands: List<Text>? = none }

pub data LawDraft {
  order: Text,
  sexes: Text? = none,
  lands: Text? = none,
  adults_only: Bool? = none,
}

// Three realms, each with a different law.
pub fn mixed_charter(seed: Int? = 7, years: Int = 60) -> Draft {
  realms: List<RealmDraft> = [
    RealmDraft {
      name: "Aldmark",
      law: LawDraft { order: "seniority", sexes: "men_first", adults_only: true },
    },
    RealmDraft { name: "Brevia", law: LawDraft { order: "youngest" } },
    RealmDraft {
      name: "Corvane",
      law: LawDraft { order: "eldest", lands: "divided" },
      lands: ["Fenmoor", "Highfell"],
    },
  ]

  Draft { name: "Three Crowns", seed, years, realms }
}

// The things in `mixed_charter` that tests give other names.
pub type Named = game | first_realm | second_realm | land

pub fn Draft.renamed(take self, place: Named, name: Str) -> Draft {
  match place {
    :game => @name = name
    :first_realm => @realms[0].name = name
    :second_realm => @realms[1].name = name
    :land => {
      edit lands = @realms[2].lands else panic("the third realm has lands")
      lands[0] = name
    }
  }

  self
}

// The realms A, B and C, where the eldest inherits. With the default seed, persons 4, 18 and 32 are
// single adults of houses 0, 1 and 2, and 18 can marry either of the others.
pub fn plain_charter(seed: Int = 4, years: Int = 60) -> Draft {
  realms = ["A", "B", "C"].map(name => RealmDraft { name, law: LawDraft { order: "eldest" } })
  Draft { name: "Plain", seed, years, realms }
}

// Three divided realms, so realm 1's titles have the ids 5 to 9.
pub fn divided_charter(seed: Int) -> Draft {
  realms = ["A", "B", "C"].map(name => divided_realm(name))
  Draft { name: "Divided", seed, years: none, realms }
}

// A realm with four lands, which are divided among siblings.
pub fn divided_realm(name: Str) -> RealmDraft {
  RealmDraft {
    name,
    law: LawDraft { order: "eldest", lands: "divided" },
    lands: List.filled_by(4, at => "{name}{at + 1}"),
  }
}

test "a draft is sent without the fields that it leaves out" {
  draft = Draft { name: "Plain", seed: none, years: none, realms: plain_charter().realms[..1] }
  expect json.encode(draft) == `{"name":"Plain","realms":[{"name":"A","law":{"order":"eldest"}}]}`
}
