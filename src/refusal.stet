// The ways that the game's rules can refuse a player. A case's name is the code that a client gets.
import error

pub table Refusal | status: u16 | message: Literal {
  already_joined  | 409         | "you're in this game already"
  house_taken     | 409         | "another player has that house"
  game_full       | 409         | "every house is taken"
  no_such_house   | 404         | "this game has no such house"
}

pub fn Refusal.to_error(self) -> error.Error { error.new(@status, "{@message}", code: "{self}") }
