// The made-up claimants, what they lost, and what they'd say if they were asked.
import ../rules/records { Color, Detail, Kind, Topic }

// Where a story happens, by positions in the timetable.
pub data Trip { days_ago: Int, tram: Size, run: Size, from: Size, to: Size }

// Something that was found on the same tram, so many minutes after the passenger boarded. Its tag
// may name another tram, or none.
pub data Find { after: Int, description: Text, details: List<Detail>, tagged_tram: Text? = none }

pub data Story {
  name: Text,
  kind: Kind,
  color: Color,
  description: Text,
  trip: Trip,
  finds: List<Find>,
  answers: List<Detail>,
  knows_line: Bool = true,
}

fn about(topic: Topic, text: Text) -> Detail { Detail { topic, text } }

fn find(after: Int, description: Text, details: List<Detail>) -> Find {
  Find { after, description, details }
}

pub const all: List<Story> = [
  Story {
    name: "Aino Virtanen",
    kind: :gloves,
    color: :black,
    description: "Knitted wool gloves with a ribbed wrist, quite small. I took them off to answer a call.",
    trip: Trip { days_ago: 1, tram: 0, run: 2, from: 1, to: 4 },
    finds: [
      find(490, "Small knitted wool gloves, ribbed wrist", [
        about(:marking, "A red reindeer stitched under the left cuff"),
        about(:damage, "Right thumb darned in grey"),
      ]),
      find(655, "Knitted wool", [about(:marking, "White snowflakes around both cuffs")]),
    ],
    answers: [
      about(:marking, "My grandmother stitched a little red reindeer under one cuff."),
      about(:damage, "I darned a thumb last winter, and only had grey yarn."),
    ],
  },
  Story {
    name: "Mikko Korhonen",
    kind: :phone,
    color: :black,
    description: "An iPhone in a plain silicone case. It must have slid out of my coat.",
    trip: Trip { days_ago: 1, tram: 4, run: 12, from: 2, to: 5 },
    finds: [
      find(35, "iPhone, silicone cover", [about(:screen, "Two children on a sled")]),
      find(260, "iPhone in a case", [
        about(:screen, "A husky asleep on a frozen lake"),
        about(:inside, "A ferry ticket to Tallinn behind the case"),
      ]),
    ],
    answers: [
      about(:screen, "Our husky, Nalle, asleep on the lake."),
      about(:inside, "I think there's an old Tallinn ferry ticket in there."),
    ],
  },
  Story {
    name: "Oskari Niemi",
    kind: :phone,
    color: :black,
    description: "A newish one. Expensive.",
    trip: Trip { days_ago: 1, tram: 4, run: 12, from: 0, to: 3 },
    finds: [],
    answers: [about(:screen, "Just the time, I suppose? Can I come and have a look at them?")],
  },
  Story {
    name: "Sofia Lindqvist",
    kind: :toy,
    color: :white,
    description: "My son's rabbit. He hasn't slept since.",
    trip: Trip { days_ago: 2, tram: 7, run: 13, from: 1, to: 5 },
    finds: [
      find(1130, "Plush rabbit, much loved", [
        about(:damage, "One ear sewn back with green thread"),
      ]),
    ],
    answers: [about(:damage, "The dog got an ear, and we sewed it back on with green thread.")],
  },
  Story {
    name: "Yusuf Warsame",
    kind: :gloves,
    color: :black,
    description: "Leather, men's large.",
    trip: Trip { days_ago: 2, tram: 5, run: 3, from: 2, to: 4 },
    finds: [
      find(-70, "Large leather gloves", [about(:marking, "A gold crown on the strap")]),
      find(540, "Leather gloves", [about(:marking, "Initials Y.W. in silver pen on the label")]),
    ],
    answers: [about(:marking, "I wrote Y.W. on the label with a silver pen.")],
  },
  Story {
    name: "Helmi Laine",
    kind: :keys,
    color: :grey,
    description: "Three keys on a ring, with a wooden cloudberry charm.",
    trip: Trip { days_ago: 2, tram: 8, run: 5, from: 2, to: 5 },
    finds: [
      find(1310, "Keys", [
        about(:extras, "A wooden cloudberry charm"),
        about(:marking, "B 14 in pink nail polish"),
      ]),
    ],
    answers: [about(:marking, "B 14, our flat. My daughter did it in nail polish.")],
    knows_line: false,
  },
  Story {
    name: "Kadri Tamm",
    kind: :umbrella,
    color: :yellow,
    description: "A long umbrella with a curved handle.",
    trip: Trip { days_ago: 2, tram: 9, run: 7, from: 0, to: 4 },
    finds: [
      Find {
        after: 300,
        description: "Long umbrella, handed in at the counter",
        details: [about(:inside, "A star map printed on the underside")],
        tagged_tram: "",
      },
    ],
    answers: [about(:inside, "Open it! There's a map of the stars underneath.")],
  },
  Story {
    name: "Eero Mäkelä",
    kind: :wallet,
    color: :brown,
    description: "An old folding wallet.",
    trip: Trip { days_ago: 2, tram: 2, run: 8, from: 3, to: 6 },
    finds: [
      find(420, "Folding wallet", [about(:inside, "A fishing permit and a five markka coin")]),
    ],
    answers: [about(:inside, "No cards. My fishing permit, and a lucky markka coin.")],
  },
  Story {
    name: "Linh Nguyen",
    kind: :scarf,
    color: :red,
    description: "A long, soft scarf with tassels.",
    trip: Trip { days_ago: 1, tram: 3, run: 14, from: 1, to: 4 },
    finds: [find(-200, "Long scarf with tassels", [about(:marking, "A label from Oulu")])],
    answers: [],
  },
  Story {
    name: "Ritva Salmi",
    kind: :bag,
    color: :green,
    description: "A canvas tote. I've been in hospital, and am only now able to ask after it.",
    trip: Trip { days_ago: 96, tram: 6, run: 6, from: 1, to: 4 },
    finds: [find(505, "Canvas tote", [about(:inside, "A half-knitted sock and choir music")])],
    answers: [about(:inside, "My choir music, and a sock that I'd half knitted.")],
  },
  Story {
    name: "Veikko Rantanen",
    kind: :hat,
    color: :blue,
    description: "A fisherman's cap, with a puffin pin on the side.",
    trip: Trip { days_ago: 2, tram: 1, run: 6, from: 1, to: 5 },
    finds: [
      Find {
        after: 95,
        description: "Peaked cap",
        details: [
          about(:extras, "An enamel puffin pin"),
          about(:inside, "V.R. stitched on the sweatband"),
        ],
        tagged_tram: "401",
      },
    ],
    answers: [about(:inside, "My wife stitched V.R. on the band.")],
  },
]
