// Why a command was refused, in the words that the player sees. A refusal changes nothing.

pub type Refusal =
  | unknown_command
  | usage(Text)
  | bad_name
  | name_taken
  | wrong_key
  | founding_too_fast

pub Refusal is Shown {
  fn text(self) -> Text {
    match self {
      :unknown_command => "That isn't a command. `help` lists them."
      :usage(form) => "Write it as `{form}`."
      :bad_name => "A family's name is 2 to 16 letters, from a to z."
      :name_taken => "A family already has that name."
      :wrong_key => "That name and key don't match."
      :founding_too_fast => "Too many families were founded from your address. Try again later."
    }
  }
}
