import random
import server/store
import ./names { FamilyName, capitalized }

pub const grown_age = 3
pub const old_age = 10

// An id is never used again, so it can stand for a dead bird too.
pub type BirdId = distinct Int

pub data Bird {
  id: BirdId,
  name: Text,
  hatched: Int,  // the year
  family: FamilyName,
  flock: FamilyName,  // the family that it flies with, which is its own unless it's lent out
}

pub Bird is store.Row

pub Bird is Shown {
  fn text(self) -> Text { "{capitalized(@name)} of {capitalized(@family)}" }
}

pub fn Bird.age(self, year: Int) -> Int { year - @hatched }

pub fn Bird.is_youngster(self, year: Int) -> Bool { @age(year) < grown_age }

const bird_names: List<Text> = """
  amber ash aster bramble breeze briar brook cinder cirrus clover comet cricket dapple dawn dew
  drift dusk echo ember fable flint flurry frost gale garnet gorse haze hazel hush indigo iris ivy
  jasper juniper kindle larch lichen linden lull mallow meadow mica minnow mist nimbus north oat
  ochre pebble pepper pine plume quartz quince rain ripple rowan rune russet sable shale sleet slate
  smoke sorrel spindle spruce tansy tarn thaw thistle tinder tuft umber vale vesper whistle wisp
  yarrow yew zephyr
  """.words()
  .map(word => Text(word))

// A family never has as many living birds as there are names.
pub fn unused_name(kin: [Bird], edit rng: random.Rng) -> Text {
  free = bird_names.filter(name => kin.all(bird => bird.name != name))
  rng.choice(free) else panic("a family has used every name")
}
