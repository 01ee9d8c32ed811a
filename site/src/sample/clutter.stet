// The rest of the shelf, which is mostly black gloves and black phones.
import random { Rng }
import ../rules/records { Color, Detail, Kind, Look, Topic }

// The choices for each part are separated by semicolons.
data Heap { kind: Kind, count: Size, descriptions: Text, topic: Topic, details: Text }

const heaps: List<Heap> = [
  Heap {
    kind: :gloves,
    count: 230,
    descriptions: "Fleece gloves;Thin stretch gloves;Padded ski gloves;Wool mittens;One suede glove;Running gloves",
    topic: :marking,
    details: "A lynx logo on each palm;EINO on a name tape;Size 9 in blue ink;A reflective zigzag;Three brass studs;A hockey club crest;An embroidered owl",
  },
  Heap {
    kind: :phone,
    count: 42,
    descriptions: "Samsung, clear cover;iPhone, no cover;Nokia with buttons;Android in a flip cover",
    topic: :screen,
    details: "Northern lights;A ginger cat in a box;A sauna jetty at dusk;A wedding photo;A rally car",
  },
  Heap {
    kind: :hat,
    count: 14,
    descriptions: "Beanie;Bobble hat;Flat cap",
    topic: :extras,
    details: "A bear-shaped reflector;A festival pin",
  },
  Heap {
    kind: :umbrella,
    count: 9,
    descriptions: "Folding umbrella;Golf umbrella",
    topic: :damage,
    details: "One bent rib;Tape around the tip",
  },
  Heap {
    kind: :keys,
    count: 8,
    descriptions: "Two keys;A bicycle key",
    topic: :extras,
    details: "A bottle opener;A cork float",
  },
  Heap {
    kind: :bag,
    count: 7,
    descriptions: "Backpack;Gym bag",
    topic: :inside,
    details: "Skates and a banana;Swimming goggles",
  },
  Heap {
    kind: :glasses,
    count: 5,
    descriptions: "Reading glasses;Sunglasses",
    topic: :damage,
    details: "A paper clip for a hinge;A chipped lens",
  },
  Heap {
    kind: :headphones,
    count: 5,
    descriptions: "Earbuds;Over-ear headphones",
    topic: :marking,
    details: "A lightning sticker;VILLE engraved",
  },
  Heap {
    kind: :book,
    count: 4,
    descriptions: "Paperback;Library book",
    topic: :inside,
    details: "A pressed birch leaf;A postcard from Kuopio",
  },
]

pub fn things(edit rng: Rng) -> List<(Look, Detail)> {
  var made = List<(Look, Detail)>()
  for heap in heaps {
    for _ in 0..heap.count {
      color = color_for(heap.kind, edit rng)
      look = Look { kind: heap.kind, color, description: one_of(heap.descriptions, edit rng) }
      made.push((look, Detail { topic: heap.topic, text: one_of(heap.details, edit rng) }))
    }
  }

  made
}

fn color_for(kind: Kind, edit rng: Rng) -> Color {
  if kind == :keys { return :grey }
  if kind is :gloves | :phone and rng.chance(0.88) { return :black }
  Color.all[rng.below(Color.all.size)]
}

fn one_of(choices: Str, edit rng: Rng) -> Text {
  all = choices.split(';').list()
  all[rng.below(all.size)]
}
