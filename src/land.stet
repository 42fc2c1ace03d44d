// The places where cranes can land, and the stretches between them. This never changes.
import server/store
import ./names { capitalized }

// Marshes dry up and passes close, but a haven is always open.
pub type Terrain = haven | marsh | pass

// Rows count northward, and columns eastward.
pub table Place | terrain: Terrain | row: Int | column: Int {
  delta         | :haven           | 0        | 0
  alder         | :marsh           | 1        | -2
  bittern       | :marsh           | 1        | 0
  cattail       | :marsh           | 1        | 2
  egret         | :marsh           | 2        | -3
  fern          | :marsh           | 2        | -1
  glimmer       | :marsh           | 2        | 1
  heron         | :marsh           | 2        | 3
  icefall       | :pass            | 3        | -4
  jackal        | :pass            | 3        | -2
  knife         | :pass            | 3        | 0
  lantern       | :pass            | 3        | 2
  moon          | :pass            | 3        | 4
  nettle        | :marsh           | 4        | -3
  opal          | :marsh           | 4        | -1
  plover        | :marsh           | 4        | 1
  quill         | :marsh           | 4        | 3
  rush          | :marsh           | 5        | -2
  sedge         | :marsh           | 5        | 0
  willow        | :marsh           | 5        | 2
  tundra        | :haven           | 6        | 0
}

pub Place is store.Row

pub Place is Shown {
  fn text(self) -> Text {
    match @terrain {
      :haven => "the {capitalized(@name)}"
      :marsh => "{capitalized(@name)} Marsh"
      :pass => "{capitalized(@name)} Pass"
    }
  }
}

pub fn Place.rows_from(self, other: Place) -> Int { (@row - other.row).abs() }

// In clear weather, the percent chance that a flock loses a bird, and that a scout doesn't return.
pub table Danger | flock_risk: u32 | scout_risk: u32 {
  gentle         | 1               | 4
  rough          | 3               | 10
  perilous       | 8               | 20
}

// A stretch is one day's flight, and is the same in both directions.
pub table Stretch | south: Place | north: Place | danger: Danger {
  delta_alder     | :delta       | :alder       | :rough
  delta_bittern   | :delta       | :bittern     | :gentle
  delta_cattail   | :delta       | :cattail     | :gentle
  alder_egret     | :alder       | :egret       | :gentle
  alder_fern      | :alder       | :fern        | :gentle
  bittern_fern    | :bittern     | :fern        | :gentle
  bittern_glimmer | :bittern     | :glimmer     | :rough
  cattail_glimmer | :cattail     | :glimmer     | :gentle
  cattail_heron   | :cattail     | :heron       | :rough
  egret_icefall   | :egret       | :icefall     | :perilous
  egret_jackal    | :egret       | :jackal      | :rough
  fern_jackal     | :fern        | :jackal      | :rough
  fern_knife      | :fern        | :knife       | :perilous
  glimmer_knife   | :glimmer     | :knife       | :rough
  glimmer_lantern | :glimmer     | :lantern     | :perilous
  heron_lantern   | :heron       | :lantern     | :rough
  heron_moon      | :heron       | :moon        | :perilous
  icefall_nettle  | :icefall     | :nettle      | :gentle
  jackal_nettle   | :jackal      | :nettle      | :perilous
  jackal_opal     | :jackal      | :opal        | :rough
  knife_opal      | :knife       | :opal        | :rough
  knife_plover    | :knife       | :plover      | :perilous
  lantern_plover  | :lantern     | :plover      | :perilous
  lantern_quill   | :lantern     | :quill       | :rough
  moon_quill      | :moon        | :quill       | :gentle
  nettle_rush     | :nettle      | :rush        | :gentle
  opal_rush       | :opal        | :rush        | :gentle
  opal_sedge      | :opal        | :sedge       | :rough
  plover_sedge    | :plover      | :sedge       | :gentle
  plover_willow   | :plover      | :willow      | :rough
  quill_willow    | :quill       | :willow      | :gentle
  rush_tundra     | :rush        | :tundra      | :rough
  sedge_tundra    | :sedge       | :tundra      | :gentle
  willow_tundra   | :willow      | :tundra      | :gentle
}

pub Stretch is store.Row

pub Stretch is Shown {
  fn text(self) -> Text { "{capitalized(@south.name)}-{capitalized(@north.name)}" }
}

pub spec fn Stretch.joins(self, a: Place, b: Place) -> Bool {
  (@south == a and @north == b) or (@south == b and @north == a)
}

// A stretch, flown in one direction.
pub data Leg { stretch: Stretch, from: Place, to: Place }

pub fn legs_of(stretches: [Stretch]) -> List<Leg> {
  claim every leg: Leg {
    result.has(leg) == (stretches.has(leg.stretch) and leg.stretch.joins(leg.from, leg.to))
  }

  stretches.map(stretch => Leg { stretch, from: stretch.south, to: stretch.north })
    + stretches.map(stretch => Leg { stretch, from: stretch.north, to: stretch.south })
}

pub fn legs_from(place: Place) -> List<Leg> {
  claim every leg: Leg {
    result.has(leg) == (leg.from == place and leg.stretch.joins(place, leg.to))
  }

  legs_of(Stretch.all).filter(leg => leg.from == place)
}

pub fn leg_between(from: Place, to: Place) -> Leg? {
  claim every stretch: Stretch { stretch.joins(from, to) == (result?.stretch == stretch) }

  legs = legs_from(from)
  prove every stretch: Stretch {
    if stretch.joins(from, to) { legs.has(Leg { stretch, from, to }) }
  }

  legs.first_where(leg => leg.to == to)
}
