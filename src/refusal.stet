// The ways that the game's rules can refuse a player. A case's name is the code that a client gets.
import error

pub table Refusal | status: u16 | message: Literal {
  already_joined  | 409         | "you're in this game already"
  house_taken     | 409         | "another player has that house"
  game_full       | 409         | "every house is taken"
  no_such_house   | 404         | "this game has no such house"
  not_host        | 403         | "only the host can do that"
  already_started | 409         | "the game has started already"
  not_started     | 409         | "the game hasn't started"
  game_over       | 409         | "the game is over"
  wrong_year      | 409         | "that isn't the current year"
}

pub fn Refusal.to_error(self) -> error.Error { error.new(@status, "{@message}", code: "{self}") }
