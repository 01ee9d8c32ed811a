import ./dates { on }
import ./examples { found_gloves, inbound, lost_gloves, morning_runs }
import ./records { Color, Kind, Look }

fn finding(
  item: Item,
  loss: Loss = lost_gloves("C-1"),
  runs: List<Run> = morning_runs(),
) -> Finding {
  judge(loss, follow(loss.journey, runs), item)
}

fn looking(look: Look) -> Item { Item { ..found_gloves("F-1", "401", on(4, "12:00")), look } }

test "an item is followed onto the line that its vehicle ran later" {
  expect finding(found_gloves("F-1", "401", on(4, "09:15"))) == :carried
  expect finding(found_gloves("F-1", "402", on(4, "09:15"))) == :failed(:tram)
}

test "an item found before the passenger could have boarded is ruled out, to the minute" {
  expect finding(found_gloves("F-1", each("401", "999", ""), on(4, "07:59"))) == :found_before
  expect finding(found_gloves("F-1", "401", on(4, each("08:00", "08:09")))) == :failed(:tram)
  expect finding(found_gloves("F-1", "401", on(4, "08:10"))) == :carried
}

test "an item may lie unnoticed for a week, and no longer" {
  expect finding(found_gloves("F-1", "401", on(11, "08:30"))) == :carried
  expect finding(found_gloves("F-1", "401", on(11, "08:31"))) == :failed(:week)
}

test "a vehicle that isn't known, or whose day isn't loaded, can't be ruled out" {
  runs = morning_runs() + [inbound("403", on(5, "08:00"))]
  expect finding(found_gloves("F-1", each("", "403"), on(5, "12:00")), runs: runs) == :untraced
}

test "a journey that no run agrees with rules no vehicle out" {
  var loss = lost_gloves("C-1")
  loss.journey.from = "Oopera"
  expect finding(found_gloves("F-1", "402", on(4, "12:00")), loss: loss) == :untraced
}

test "a window that reaches into a day that isn't loaded rules no vehicle out" {
  var loss = lost_gloves("C-1")
  loss.journey.latest = on(5, "06:00")
  runs = [inbound("401", on(4, "08:00")), inbound("402", on(4, "06:00"))]
  expect finding(found_gloves("F-1", "402", on(5, "12:00")), loss: loss, runs: runs) == :untraced
}

test "a later ride on the item's tram doesn't rule out a night whose runs aren't loaded" {
  var loss = lost_gloves("C-1")
  loss.journey = Journey { ..loss.journey, earliest: on(4, "00:00"), latest: on(4, "23:59") }
  item = found_gloves("F-1", "401", on(4, "02:00"))
  expect finding(item, loss: loss) == :untraced
  with_night = morning_runs() + [inbound("401", on(3, "22:00"))]
  expect finding(item, loss: loss, runs: with_night) == :failed(:tram)
}

test "black may be remembered for grey, but not for red" {
  expect finding(looking(Look { kind: :gloves, color: :grey, description: "" })) == :carried
  expect finding(looking(Look { kind: :gloves, color: :red, description: "" })) == :failed(:color)
  expect finding(looking(Look { kind: :hat, color: :black, description: "" })) == :failed(:kind)
}

test "each color is paired with those in README.md's table, and no others" {
  (color, names) = each(
    (Color.black, "black grey brown blue mixed"),
    (:grey, "black grey white mixed"),
    (:white, "grey white mixed"),
    (:brown, "black brown orange mixed"),
    (:blue, "black blue green purple mixed"),
    (:green, "blue green mixed"),
    (:yellow, "yellow orange mixed"),
    (:orange, "brown yellow orange red mixed"),
    (:red, "orange red pink mixed"),
    (:pink, "red pink purple mixed"),
    (:purple, "blue pink purple mixed"),
    (:mixed, "black grey white brown blue green yellow orange red pink purple mixed"),
  )
  var loss = lost_gloves("C-1")
  loss.look.color = color
  paired = Color.all.filter(
    it => finding(looking(Look { ..loss.look, color: it }), loss: loss).is_possible()
  )
  expect paired.map(it => it.name).join(" ") == names
}

test "something filed as other is paired by its words" {
  var loss = lost_gloves("C-1")
  loss.look.description = "Black ski mittens"
  other = Look { kind: :other, color: :black, description: "A mitten" }
  expect finding(looking(other), loss: loss) == :carried
  expect finding(looking(Look { ..other, description: "Black thermos" }), loss: loss)
    == :failed(:words)
}

test "something filed as other that's only late is said to be late" {
  gloves = Look { kind: :other, color: :black, description: "Gloves" }
  expect finding(Item { ..looking(gloves), found: on(20, "12:00") }) == :failed(:week)
}

fn look_finding(lost: (Kind, Str), found: (Kind, Str)) -> Finding {
  look = Look { kind: lost.0, color: :grey, description: lost.1 }
  item = looking(Look { kind: found.0, color: :black, description: found.1 })
  finding(item, loss: Loss { ..lost_gloves("C-1"), look })
}

test "two things that are both other need no word in common" {
  expect look_finding((:other, "Steel thermos"), (:other, "Skateboard")) == :carried
}

test "a word in common pairs other with any kind, either way round, but not two named kinds" {
  expect look_finding((:other, "Plush rabbit"), (:toy, "Rabbits")) == :carried
  expect look_finding((:toy, "Plush rabbit"), (:other, "Rabbits")) == :carried
  expect look_finding((:other, "Plush rabbit"), (:toy, "Lorry")) == :failed(:words)
  expect look_finding((:hat, "Plush rabbit"), (:toy, "Plush rabbit")) == :failed(:kind)
}

test "filler, and the pair's own colors, don't count as words in common" {
  word = each("with", "grey", "black")
  expect look_finding((:toy, "Rabbit {word}"), (:other, "Thermos {word}")) == :failed(:words)
}

// What a description may call a thing. Several of the names begin like a color.
type Name = of_kind(Kind) | rabbit | blackberry | greyhound | bluetooth

fn Name.word(self) -> Str {
  match self {
    :of_kind(kind) => if kind == :other { "Thermos" } else { kind.label }
    :rabbit => "rabbit"
    :blackberry => "BlackBerry"
    :greyhound => "greyhound"
    :bluetooth => "Bluetooth"
  }
}

test "other is paired with a named kind just when both name the same thing, by kind or in words" (
  kind: Kind,
  in_named: List<Name>,
  in_other: List<Name>,
) {
  if kind == :other { return }
  named = "A black or grey {in_named.map(it => it.word()).join(" with ")}"
  other = "A grey or black {in_other.map(it => it.word()).join(" with ")}"
  is_same_thing = in_other.any(name => name == :of_kind(kind) or in_named.has(name))
  expect look_finding((kind, named), (:other, other)).is_possible() == is_same_thing
  expect look_finding((:other, other), (kind, named)).is_possible() == is_same_thing
}
