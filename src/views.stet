// What players see of the world. Nothing here changes it.
import unicode
import ./birds { Bird }
import ./calendar
import ./customs { Custom }
import ./dusk
import ./flights
import ./land { Leg, Stretch }
import ./names { FamilyName, capitalized, listed }
import ./news { Entry }
import ./tradition { Lesson }
import ./world { Family, World }

const max_names_shown = 8
const recent_entries = 15

fn columns(rows: [List<Text>]) -> Text { unicode.format_table(rows, []).trim_end() }

fn first_few(items: [Text]) -> List<Text> {
  if items.size <= max_names_shown { return items }
  items[..max_names_shown] + ["{items.size - max_names_shown} more of the families"]
}

// ## Today

pub fn look(world: World, name: FamilyName) -> Text {
  date = world.date
  place = world.family(name).place
  leader_across = world.family(name).leader_across()
  day = "day {date.day} of {calendar.days_in_season}"
  var lines: List<Text> = [
    "-- Year {date.year}, {date.season.name}, {day}: {world.weather.name} --",
  ]
  if world.has_died_out(name) {
    lines.push("Your family has died out. Type `anew` to start again.")
  } else if world.flock(name).is_empty() {
    lines.push("All of your birds are away with other flocks until the season turns.")
  } else if world.has_arrived(name) {
    lines.push("Your flock is safe at {place} until the season turns.")
  } else {
    to_go = place.rows_from(date.season.goal).with_noun("stretch", "stretches")
    lines.push("Your flock is at {place}, {to_go} from {date.season.goal}.")
    lines.push(columns(land.legs_from(place).map(leg => describe_leg(world, name, leg))))
    if leader_across is none { lines.push(describe_plan(world, name)) }
    neighbors = world.neighbors(name).map(other => capitalized(other))
    if not neighbors.is_empty() { lines.push("Here too: {listed(first_few(neighbors))}.") }
    if world.weather is :stormy {
      lines.push("The storm triples the risk of any flight today.")
    }
  }

  if leader_across is some(leader) {
    lines.push("Your flock is following {capitalized(leader)} across.")
  }

  if world.has_arrived(name)
      and not world.has_died_out(name)
      and dusk.waits_only_for_crossing(world) {
    lines.push("Others are still crossing. `rest` moves the day on.")
  }

  if world.family(name).order is none and not world.has_died_out(name) {
    lines.push("You could: {suggestions(world, name).join(" | ")}")
  }

  lines.join("\n")
}

// Orders that the player could type as they stand.
fn suggestions(world: World, name: FamilyName) -> List<Text> {
  if world.has_arrived(name) or world.flock(name).is_empty() { return ["rest"] }

  var ideas = List<Text>()
  if flights.own_route(world, name).first() is some(leg) { ideas.push("fly {leg.to.name}") }

  unknown = land.legs_from(world.family(name).place).filter(leg => {
    is_onward(world, leg)
      and not world.closed().has(leg.to)
      and not world.flock_knows(name, leg.stretch)
  })

  guide = world.neighbors(name)
    .first_items(max_names_shown)
    .first_where(other => unknown.any(leg => world.flock_knows(other, leg.stretch)))
  if guide is some(other) { ideas.push("follow {other}") }

  scouts =
    world.flock(name).filter(bird => bird.family == name and not bird.is_youngster(world.date.year))
  if scouts.first() is some(bird)
      and unknown.min_by(it => it.stretch.danger.scout_risk) is some(leg) {
    ideas.push("scout {bird.name} {leg.to.name}")
  }

  ideas + ["rest"]
}

fn is_onward(world: World, leg: Leg) -> Bool {
  leg.to.rows_from(world.date.season.goal) < leg.from.rows_from(world.date.season.goal)
}

fn describe_leg(world: World, name: FamilyName, leg: Leg) -> List<Text> {
  way = if is_onward(world, leg) { "on" } else { "back" }
  warning = world.trouble_at(leg.to).map(trouble => " ({trouble.condition()})") else ""
  [
    "  {way} to {leg.to}{warning}",
    leg.stretch.danger.name,
    describe_knowers(world, name, leg.stretch),
  ]
}

fn describe_knowers(world: World, name: FamilyName, stretch: Stretch) -> Text {
  guides = world.flock(name).filter(bird => world.lore.knows(bird.id, stretch))
  match guides {
    [] if world.lore.count_knowers(stretch) == 0 => "no living bird knows it"
    [] => "only other flocks know it"
    [only] => "of your flock, only {capitalized(only.name)} knows it"
    else => "{guides.size} of your flock know it"
  }
}

fn describe_plan(world: World, name: FamilyName) -> Text {
  route = flights.own_route(world, name)
  is_stuck = flights.is_stuck(world, name)
  end = route.last() else {
    reason = if is_stuck { "It knows no way on" } else { "It can get no nearer in the days left" }
    return "{reason}, so left to itself it will stay here."
  }

  stops = route.map(leg => capitalized(leg.to.name)).join(", ")
  ending = if end.to == world.date.season.goal {
    ""
  } else if is_stuck {
    ", and be stuck there"
  } else {
    ", and get no nearer this season"
  }

  if flights.waits_out_storm(world, name) {
    "Left to itself it will wait out today's storm. Otherwise it would fly to {stops}{ending}."
  } else {
    "Left to itself it will fly to {stops}{ending}."
  }
}

pub fn dated(entries: [Entry]) -> Text {
  if entries.is_empty() { return "  Nothing has happened yet." }
  columns(entries.map(entry => ["  Year {entry.date.year}, {entry.date.season.name}", entry.text]))
}

// ## Customs

pub fn customs(world: World, name: FamilyName) -> Text {
  rows: List<List<Text>> =
    Custom.all.map(it => ["  {it.name}", on_or_off(world, name, it), it.purpose])
  "Your customs, which `custom NAME on` or `custom NAME off` sets:\n{columns(rows)}"
}

fn on_or_off(world: World, name: FamilyName, custom: Custom) -> Text {
  if world.keeps(name, custom) { "on" } else { "off" }
}

fn customs_in_brief(world: World, name: FamilyName) -> Text {
  settings = Custom.all.map(it => "{it.name} {on_or_off(world, name, it)}")
  "Customs: {settings.join(", ")}."
}

// ## Birds and what they know

pub fn flock(world: World, name: FamilyName) -> Text {
  world.check_family(name)
  var rows = List<List<Text>>()
  guests = world.flock(name).filter(bird => bird.family != name)
  for bird in (world.kin(name) + guests).sorted_by(it => it.hatched) {
    known = world.lore.known_to([bird])
    knowledge = if known.is_empty() { "nothing" } else { chains(known) }
    title = if bird.family == name { capitalized(bird.name) } else { "{bird}" }
    rows.push(["  {title}", about(world, bird), "knows {knowledge}"])
  }

  kept = customs_in_brief(world, name)
  if rows.is_empty() {
    return "The {capitalized(name)} family has died out.\n{kept}"
  }

  "The {capitalized(name)} flock, at {world.family(name).place}:\n{columns(rows)}\n{kept}"
}

fn about(world: World, bird: Bird) -> Text {
  var facts: List<Text> = ["age {bird.age(world.date.year)}"]
  if bird.is_youngster(world.date.year) { facts.push("youngster") }
  if bird.age(world.date.year) >= birds.old_age { facts.push("old") }
  if bird.flock != bird.family { facts.push("lent to {capitalized(bird.flock)}") }
  facts.join(", ")
}

// Joins stretches that meet, as in "Delta-Bittern-Fern". They have to be listed from the south.
fn chains(stretches: [Stretch]) -> Text {
  var runs = List<List<land.Place>>()
  for stretch in stretches {
    match runs.find_where(run => run.last() == stretch.south) {
      some(index) => runs[index].push(stretch.north)
      none => runs.push([stretch.south, stretch.north])
    }
  }

  runs.map(run => run.map(place => capitalized(place.name)).join("-")).join(", ")
}

// Who knows a stretch, and how one of them came to: the chosen bird, or else the youngest knower,
// from the viewer's family if it has one.
pub fn lineage(world: World, stretch: Stretch, viewer: FamilyName?, chosen: Bird?) -> Text {
  way = world.lore.tradition(stretch)
  knowers = way.knowers.map(id => world.bird(id))
  youngest = knowers.max_by(bird => (viewer == bird.family, bird.hatched))
    else return "No living bird knows {stretch}. It has to be scouted."
  subject = chosen else youngest
  if not way.knowers.has(subject.id) { return "{subject} doesn't know {stretch}." }

  families =
    knowers.group_by(bird => bird.family).map((name, kin) => "{capitalized(name)} {kin.size}")
  lines = way.lineage(subject.id).map(lesson => describe_lesson(world, lesson))
  count = knowers.size.with_noun("bird", "birds")
  "{stretch} is known to {count} ({first_few(families).join(", ")}).\n{lines.join("\n")}"
}

fn describe_lesson(world: World, lesson: Lesson) -> Text {
  who = if world.birds.has(lesson.bird.id) { "{lesson.bird}" } else { "{lesson.bird} (dead)" }
  time = if lesson.year < 1 { "before the chronicle began" } else { "in year {lesson.year}" }
  if lesson.teacher is none {
    "  {who}, who scouted it {time}."
  } else {
    "  {who}, who learned it {time} from"
  }
}

// ## The whole flyway

pub fn chronicle(world: World, in_full: Bool) -> Text {
  var rows = List<List<Text>>()
  for (stretch, id) in world.lore.last_knowers() {
    bird = world.bird(id)
    rows.push(["  {stretch}", "{bird}", about(world, bird)])
  }

  remembered = Stretch.all.count(stretch => world.lore.count_knowers(stretch) > 0)
  entries = world.news.read(:chronicle)
  lines: List<Text> = [
    "The chronicle:",
    dated(entries.last_items(if in_full { entries.size } else { recent_entries })),
    "The cranes remember {remembered} of the {Stretch.all.size} stretches.",
    if rows.is_empty() {
      "None is down to one last bird."
    } else {
      "Down to one last bird:\n{columns(rows)}"
    },
  ]
  lines.join("\n")
}

pub fn families(world: World) -> Text {
  var rows: List<List<Text>> = [
    ["Family", "Since", "Birds", "At", "Knows", "Discovered", "Lessons to others", "Today"],
  ]
  for (name, family) in world.families.all().to_list() {
    if world.has_died_out(name) { continue }
    rows.push([
      capitalized(name),
      "{family.founded}",
      "{world.kin(name).size}",
      capitalized(family.place.name),
      "{world.lore.known_to(world.flock(name)).size}",
      "{family.discoveries}",
      "{family.lessons_given}",
      describe_order(family),
    ])
  }

  if rows.size == 1 { "No cranes are left on the flyway." } else { columns(rows) }
}

fn describe_order(family: Family) -> Text {
  match family.action() {
    none => if family.is_awaited { "deciding" } else { "unattended" }
    some(:fly(leg)) => "to {capitalized(leg.to.name)}"
    some(:follow(leader)) => "behind {capitalized(leader)}"
    some(:scout(_, leg)) => "scouting {capitalized(leg.to.name)}"
    some(:stay) => "resting"
  }
}

// Every stretch, for planning a route.
pub fn stretches(world: World, name: FamilyName) -> Text {
  columns(Stretch.all.map(it => ["  {it}", it.danger.name, describe_knowers(world, name, it)]))
}
