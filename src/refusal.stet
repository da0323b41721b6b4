// The ways that the game's rules can refuse a player. A case's name is the code that a client gets.
import error

pub table Refusal   | status: u16 | message: Literal {
  already_joined    | 409         | "you're in this game already"
  house_taken       | 409         | "another player has that house"
  game_full         | 409         | "every house is taken"
  no_such_house     | 404         | "this game has no such house"
  not_host          | 403         | "only the host can do that"
  already_started   | 409         | "the game has started already"
  not_started       | 409         | "the game hasn't started"
  game_over         | 409         | "the game is over"
  wrong_year        | 409         | "that isn't the current year"
  no_such_person    | 404         | "this game has no such person"
  no_such_proposal  | 404         | "your house has no such open proposal"
  not_your_house    | 403         | "that's for another house to decide"
  dead              | 409         | "that person has died"
  under_age         | 409         | "that person is under 16"
  already_married   | 409         | "one of them is married already"
  already_betrothed | 409         | "one of them is betrothed already"
  same_sex          | 409         | "a match needs a bride and a groom"
  close_kin         | 409         | "they're more closely related than cousins"
  not_noble         | 409         | "that person belongs to no house"
  neither_house     | 400         | "the children have to join the suitor's house or the partner's"
  already_courting  | 409         | "the suitor has an open proposal already"
  not_betrothed     | 409         | "that person isn't betrothed"
  cannot_pay        | 409         | "your house has less prestige than the forfeit"
  no_claim          | 409         | "that person has no claim in that realm"
  not_renounced     | 409         | "that person has no renunciation standing in that realm"
  too_late          | 409         | "that renunciation can no longer be taken back"
  too_many          | 409         | "your house has taken back ten renunciations this year"
  of_age            | 409         | "only a child under 16 has a guardian"
  has_guardian      | 409         | "that child has a living guardian"
}

pub fn Refusal.to_error(self) -> error.Error { error.new(@status, "{@message}", code: "{self}") }
