// Small desks for the tests to share, whose answers can be worked out by hand.
import ./dates { date, january, nov, november, on }
import ./desk { Desk }
import ./examples {
  black_gloves, found_gloves, line_4, lost_gloves, marked_gloves, morning_runs, wool_gloves,
}
import ./records { Color, Detail, Item, Kind, Look, Loss }
import ./runs { Journey }

// Two claims for the same journey. F-1 and F-2 were on their tram. F-3 was on another, and has been
// released for both.
pub fn busy_desk() -> Desk {
  var desk = Desk()
  desk.put_runs(morning_runs())
  for id in ["C-1", "C-2"] { desk.put_loss(lost_gloves(id)) }
  desk.put_item(found_gloves("F-1", "401", on(4, "09:15")))
  desk.put_item(found_gloves("F-2", "401", on(5, "12:00")))
  desk.put_item(found_gloves("F-3", "402", on(4, "12:00")))
  for id in ["C-1", "C-2"] { desk.release(id, ["F-3"]) }
  desk
}

// Aino and Bo both took tram 401 on January 4. F-1 and F-2 were found on it, and F-3 on tram 402.
pub fn small_desk() -> Desk {
  var desk = busy_desk(), snowflake = found_gloves("F-2", "401", on(5, "12:00"))
  snowflake.details = [Detail { topic: :marking, text: "A white snowflake" }]
  desk.put_item(snowflake)
  desk.put_loss(Loss { ..lost_gloves("C-2"), name: "Bo" })
  desk
}

// Aino took tram 401. F-1 was on another, F-2 turned up late, and F-3 goes by another name.
pub fn ainos_desk() -> Desk {
  var desk = Desk()
  desk.holding_days = 60
  desk.put_runs([line_4("401", nov(10, "08:10")), line_4("402", nov(10, "14:00"))])
  desk.put_loss(wool_gloves("C-1", "Aino"))
  desk.put_item(found_gloves("F-1", "402", nov(10, "15:00")))
  desk.put_item(found_gloves("F-2", "401", nov(18, "09:00")))
  mittens = Look { kind: :other, color: :black, description: "Mittens" }
  desk.put_item(Item { ..found_gloves("F-3", "401", nov(10, "09:00")), look: mittens })
  desk
}

// Aino's window fits tram 401, but her gloves, with the reindeer, came from the next one.
pub fn reindeer_desk() -> Desk {
  var desk = Desk(), hat = marked_gloves("F-4", "402", "09:00", "Reindeer badge")
  (hat.look.kind, hat.look.color) = (:hat, :red)
  desk.holding_days = 60
  desk.put_runs([line_4("401", nov(10, "08:10")), line_4("402", nov(10, "08:20"))])
  desk.put_loss(wool_gloves("C-1", "Aino"))
  desk.put_item(marked_gloves("F-1", "401", "09:00", "White snowflake"))
  desk.put_item(marked_gloves("F-2", "402", "09:00", "Red reindeer"))
  desk.put_item(marked_gloves("F-3", "402", "08:50", "Blue anchor"))
  desk.put_item(hat)
  desk.put_item(marked_gloves("F-5", "402", "08:04", "Red reindeer"))
  desk
}

// Aino and Cai have collected theirs, Bo is searching, Dina hasn't come and Eli has withdrawn. F-5
// has been disposed of, and F-6 is listed.
pub fn winter_desk() -> Desk {
  claims: List<(Text, Color, Kind)> = [
    ("Aino Virtanen", :black, :gloves),
    ("Bo Lindholm", :black, :gloves),
    ("Cai Nurmi", :red, :hat),
    ("Dina Salo", :yellow, :umbrella),
    ("Eli Koski", :green, :bag),
  ]
  finds: List<(Color, Kind, Text)> = [
    (:black, :gloves, "Red reindeer"),
    (:black, :gloves, "Blue anchor"),
    (:white, :scarf, "Silk tassel"),
    (:yellow, :umbrella, ""),
    (:black, :phone, "Moomin sticker"),
    (:green, :bag, ""),
  ]

  var desk = Desk()
  desk.holding_days = 60
  for i, (name, color, kind) in claims {
    var loss = wool_gloves("C-{i + 1}", name)
    loss.look = Look { kind, color, description: "" }
    if i == 0 {
      (loss.contact, loss.look.description) = ("aino@example.com", "Hand-knitted")
    }

    desk.put_loss(loss)
  }

  for i, (color, kind, marking) in finds {
    var item = marked_gloves("F-{i + 1}", "401", "09:00", marking)
    item.look = Look { kind, color, description: "" }
    if marking.is_empty() { item.details.clear() }
    desk.put_item(item)
  }

  desk.ask("C-1", :marking, "Any pattern on it?")
  desk.record_reply("C-1", :marking, "A reindeer")
  desk.pair_by_hand("C-3", "F-3", "Named the tassel")
  for n in [1, 3, 4] { desk.confirm("C-{n}", "F-{n}", november(12)) }
  desk.hand_over("C-1", november(20))
  desk.hand_over("C-3", date("2027-02-01"))
  desk.withdraw("C-5")
  desk.dispose(["F-5"], january(15))
  desk
}

// Aino lost something on the 10th, and gave no times. One with each marking was found that day, F-1
// at 09:00 and F-2 at 10:00. No runs are loaded.
pub fn marked_desk(
  markings: [Str],
  lost: Look = black_gloves(),
  found: Look = black_gloves(),
) -> Desk {
  var desk = Desk()
  journey = Journey {
    line: "",
    from: "",
    to: "",
    earliest: nov(10, "00:00"),
    latest: nov(10, "23:59"),
  }

  desk.put_loss(Loss { id: "C-1", name: "Aino", contact: "", look: lost, journey })
  for i, marking in markings {
    desk.put_item(Item { ..marked_gloves("F-{i + 1}", "", "{9 + i}:00", marking), look: found })
  }

  desk
}
