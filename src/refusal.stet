// Why a command was refused, in the words that the player sees. A refusal changes nothing.
import ./land { Place }

pub type Refusal =
  | unknown_command
  | usage(Text)
  | bad_name
  | name_taken
  | wrong_key
  | founding_too_fast
  | not_signed_in
  | no_such_family
  | no_such_bird
  | no_such_place
  | no_such_custom
  | no_stretch(Place, Place)
  | closed(Place)
  | has_arrived
  | no_leader
  | out_of_days
  | own_family
  | not_here
  | too_young
  | lent_out
  | already_knows
  | empty_flock
  | out_of_reach
  | still_alive
  | world_full

pub Refusal is Shown {
  fn text(self) -> Text {
    match self {
      :unknown_command => "That isn't a command. `help` lists them."
      :usage(form) => "Write it as `{form}`."
      :bad_name => "A family's name is 2 to 16 letters, from a to z."
      :name_taken => "A family already has that name."
      :wrong_key => "That name and key don't match."
      :founding_too_fast => "Too many families were founded from your address. Try again later."
      :not_signed_in => "First `found NAME` or `login NAME KEY`."
      :no_such_family => "There's no such family."
      :no_such_bird => "Your family has no bird of that name. `flock` lists them."
      :no_such_place => "There's no such place."
      :no_such_custom => "There's no such custom. `custom` lists them."
      :no_stretch(from, to) => "No stretch leads from {from} to {to}."
      :closed(place) => "No crane can land at {place} this season."
      :has_arrived => "This crossing is already over for that flock."
      :no_leader => "None of your flock knows the way. Follow another flock, or send a scout."
      :out_of_days => "Your flock can get no nearer in the days left. Name a place to fly anyway."
      :own_family => "That's your own family."
      :not_here => "That flock isn't here."
      :too_young => "That bird is too young to leave the flock."
      :lent_out => "That bird is away with another flock."
      :already_knows => "That bird already knows the way."
      :empty_flock => "That flock has no birds."
      :out_of_reach => "That bird knows no open way to where that flock is."
      :still_alive => "Your family is still alive."
      :world_full => "The flyway has no room for another family just now. Try again later."
    }
  }
}
