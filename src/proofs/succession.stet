// Why sorting claimants by rank puts them in the law's order.
part of succession

spec fn has_true_rank(people: [Person], law: Law, claimant: Claimant) -> Bool {
  Claimant { person, route, rank } = claimant
  line_order.leads_to(people, route.ancestor, route.descent, Int(person))
    and if law.order is :seniority {
      rank.up == 0 and kinship.is_precedence_of(rank.ancestor, people, law, person)
    } else {
      kinship.is_rank_of(rank, people, law, route)
    }
}

proof fn ranks_give_the_order(people: [Person], law: Law, line: [Claimant]) {
  require is_ranked(line), line.all_distinct(claimant => claimant.person)
  require every claimant in line { has_true_rank(people, law, claimant) }

  claim is_in_order(people, law, line)

  prove every behind in 0..line.size {
    every ahead in 0..behind { has_better_claim(people, law, line[ahead], line[behind]) }
  } by {
    lesser_rank_is_better(people, law, line[ahead], line[behind])
  }
}

proof fn lesser_rank_is_better(people: [Person], law: Law, a: Claimant, b: Claimant) {
  require has_true_rank(people, law, a), has_true_rank(people, law, b)
  require a.person != b.person, a.rank <= b.rank

  claim has_better_claim(people, law, a, b)

  if law.order is not :seniority {
    kinship.ranks_agree(people, law, b.route, a.route, b.rank, a.rank)
    line_order.one_is_nearer(people, law, a.route, b.route, Int(a.person), Int(b.person))
  }
}
