// Draws the flyway in plain text, with north at the top.
import ./land { Place, Stretch }
import ./names { FamilyName, capitalized }
import ./world { World }

const lines_per_row = 3
const chars_per_column = 6
const middle = 30
const width = 61

// From the north.
const row_titles: List<Text> = [
  "nesting grounds", "north fens", "plateau", "passes", "foothills", "lowlands", "winter home",
]

const legend = """
  Known to:  / | \\ your flock   o others   ! one last bird   . nobody
  Places:  *your flock*   (closes next season)   [closed]
  """

// Returns how far across and down a place is drawn.
fn position(place: Place) -> (Int, Int) {
  (middle + place.column * chars_per_column, place.rows_from(:tundra) * lines_per_row)
}

pub fn draw(world: World, viewer: FamilyName?) -> Text {
  var canvas = List.filled(position(:delta).1 + 1, List.filled(width, u8(' ')))
  for stretch in Stretch.all {
    (top_x, top_y) = position(stretch.north)
    (bottom_x, _) = position(stretch.south)
    for down in 1..lines_per_row {
      canvas[top_y + down][top_x + (bottom_x - top_x) * down / lines_per_row] =
        mark(world, viewer, stretch)
    }
  }

  for place in Place.all {
    (x, y) = position(place)
    text = label(world, viewer, place)
    for i, byte in text.bytes { canvas[y][x - text.size / 2 + i] = byte }
  }

  for i, title in row_titles { canvas[i * lines_per_row].extend(" {title}") }
  picture = canvas.map(line => line.trim_end().utf8_lossy()).join("\n")
  "{picture}\n{legend}"
}

fn mark(world: World, viewer: FamilyName?, stretch: Stretch) -> u8 {
  match world.lore.count_knowers(stretch) {
    0 => '.'
    1 => '!'
    _ if viewer is some(name) and world.flock_knows(name, stretch) => slope(stretch)
    else => 'o'
  }
}

fn slope(stretch: Stretch) -> u8 {
  eastward = stretch.north.column - stretch.south.column
  if eastward > 0 { '/' } else if eastward < 0 { '\\' } else { '|' }
}

fn label(world: World, viewer: FamilyName?, place: Place) -> Text {
  name = capitalized(place.name)
  text = match world.trouble_at(place)?.is_closed {
    none => name
    some(false) => "({name})"
    some(true) => "[{name}]"
  }

  if viewer is some(family) and world.family(family).place == place { "*{text}*" } else { text }
}
