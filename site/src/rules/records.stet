// What the desk is told: who has lost something, and what has been found.
import json { Json }
import ./minutes { Minute }
import ./runs { Journey }
import ./spelling

pub table Kind | label: Str   | noun: Str {
  gloves       | "Gloves"     | "gloves"
  phone        | "Phone"      | "phone"
  keys         | "Keys"       | "keys"
  wallet       | "Wallet"     | "wallet"
  bag          | "Bag"        | "bag"
  umbrella     | "Umbrella"   | "umbrella"
  hat          | "Hat"        | "hat"
  scarf        | "Scarf"      | "scarf"
  glasses      | "Glasses"    | "glasses"
  headphones   | "Headphones" | "headphones"
  book         | "Book"       | "book"
  toy          | "Toy"        | "toy"
  other        | "Other"      | "object"
}

pub Kind is Json

// Whether a word in lower case is the kind's noun, for one thing or for several.
pub fn Kind.is_called(self, word: Str) -> Bool {
  (short, long) = if word.size < @noun.size { (word, @noun) } else { (@noun, word) }
  long.strip_prefix(short) is some("" | "s" | "es") or spelling.is_plural(short, long)
}

pub table Color | label: Str {
  black         | "Black"
  grey          | "Grey"
  white         | "White"
  brown         | "Brown"
  blue          | "Blue"
  green         | "Green"
  yellow        | "Yellow"
  orange        | "Orange"
  red           | "Red"
  pink          | "Pink"
  purple        | "Purple"
  mixed         | "Multicolored"
}

pub Color is Json

pub fn Color.is_called(self, word: Str) -> Bool {
  word == @name or (self, word) is (:grey, "gray") | (:mixed, "multicolored" | "multicoloured")
}

// What one person calls the first color, another may call the second.
table shades_into(a: Color, b: Color) -> Bool {
  :black  | :grey or :blue or :brown  => true
  :grey   | :white                    => true
  :blue   | :green or :purple         => true
  :orange | :yellow or :red or :brown => true
  :pink   | :red or :purple           => true
  :mixed  | _                         => true
  _       | _                         => false
}

pub fn Color.could_be(self, other: Color) -> Bool {
  self == other or shades_into(self, other) or shades_into(other, self)
}

// What anyone could see at a glance.
pub data Look { kind: Kind, color: Color, description: Text }
pub Look is Json

// Such as "Black gloves".
pub fn Look.title(self) -> Text { "{@color.label} {@kind.noun}" }

// What a detail is about. A question may give this much away, and no more.
pub table Topic | label: Str {
  screen        | "Screen"
  marking       | "Marking"
  damage        | "Wear or repair"
  inside        | "Inside"
  extras        | "Attached"
  other         | "Other detail"
}

pub Topic is Json

// Something about an item that only its owner would know.
pub data Detail { topic: Topic, text: Text }
pub Detail is Json

pub type ItemId = Text
pub type LossId = Text

// The ids that the desk gives out are one of these and a number.
pub const item_prefix = "F-"
pub const loss_prefix = "C-"

pub fn highest_number(prefix: Str, ids: [Text]) -> u32 {
  ids.filter_map(id => u32.of(try (try id.strip_prefix(prefix)).to_int())).max() else 0
}

// An undo or a fresh start frees an id, so that alone doesn't say which record is meant. A record
// gets a random stamp when it's added, and keeps it through corrections. It has none if it's from
// the first sample, or was saved before there were stamps.
pub type Stamp = u32
pub data Identity { id: Text, stamp: Stamp? }

// `vehicle` is empty if nobody knows where the item was found.
pub data Item {
  key id: ItemId,
  look: Look,
  details: List<Detail>,
  vehicle: Text,
  found: Minute,
  stamp: Stamp? = none,
}

pub Item is Json

pub fn Item.identity(self) -> Identity { Identity { id: @id, stamp: @stamp } }

// A passenger's claim. The code calls it a loss, since `claim` is how Stet states a rule.
pub data Loss {
  key id: LossId,
  name: Text,
  contact: Text,
  look: Look,
  journey: Journey,
  stamp: Stamp? = none,
}

pub Loss is Json

pub fn Loss.identity(self) -> Identity { Identity { id: @id, stamp: @stamp } }
