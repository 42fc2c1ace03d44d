// Why a command was refused, in the words that the player sees. A refusal changes nothing.

pub type Refusal = unknown_command | usage(Text) | bad_name | name_taken

pub Refusal is Shown {
  fn text(self) -> Text {
    match self {
      :unknown_command => "That isn't a command. `help` lists them."
      :usage(form) => "Write it as `{form}`."
      :bad_name => "A family's name is 2 to 16 letters, from a to z."
      :name_taken => "A family already has that name."
    }
  }
}
