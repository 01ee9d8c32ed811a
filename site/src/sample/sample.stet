// A desk full of made-up records, dated back from today so that it never goes stale.
import random
import text_search
import time { Date }
import ../rules/desk { Desk }
import ../rules/minutes { Minute }
import ../rules/records { Item, Look, Loss, Stamp, Topic }
import ../rules/runs { Journey, Run }
import ./clutter
import ./stories { Story }
import ./timetable

const days_with_runs = [96, 2, 1]
const oldest_find = 97

pub fn desk(today: Date, stamp: Stamp? = none) -> Desk {
  var made = Desk()
  for days_ago in days_with_runs {
    for tram in 0..timetable.trams.size {
      made.put_runs(timetable.day_of(tram, midnight(today, days_ago)))
    }
  }

  items = (stories.all.flat_map(story => finds(story, today)) + clutter_items(today))
  {
    for i, story in stories.all { made.put_loss(Loss { ..loss(i, story, today), stamp }) }
    for i, item in items.sorted_by(it => it.found) {
      made.put_item(Item { ..item, id: "F-{1001 + i}", stamp })
    }
  } catch _ {
    panic("nothing on a new desk is settled")
  }

  made
}

// Returns what a made-up claimant would answer, or none for a claimant who isn't one of them.
pub fn reply(loss: Loss, topic: Topic) -> Text? {
  story = try stories.all.first_where(story => address(story) == loss.contact)
  story.answers.first_where(answer => answer.topic == topic)?.text
    else "Nothing that I can think of."
}

fn midnight(today: Date, days_ago: Int) -> Minute { (today.day_number() - days_ago) * minutes.day }

fn address(story: Story) -> Text {
  "{text_search.fold(story.name).replace(" ", ".")}@example.com"
}

fn run_of(story: Story, today: Date) -> Run {
  timetable.day_of(story.trip.tram, midnight(today, story.trip.days_ago))[story.trip.run]
}

// People remember the time to within half an hour or so.
fn loss(index: Size, story: Story, today: Date) -> Loss {
  run = run_of(story, today)
  earliest = (run.calls[story.trip.from].at - 5) / 15 * 15
  journey = Journey {
    line: if story.knows_line { run.line } else { "" },
    from: run.calls[story.trip.from].stop,
    to: run.calls[story.trip.to].stop,
    earliest,
    latest: earliest + 30,
  }

  look = Look { kind: story.kind, color: story.color, description: story.description }
  Loss { id: "C-{101 + index}", name: story.name, contact: address(story), look, journey }
}

fn finds(story: Story, today: Date) -> List<Item> {
  run = run_of(story, today)
  story.finds.map(find => Item {
    id: "",
    look: Look { kind: story.kind, color: story.color, description: find.description },
    details: find.details,
    vehicle: find.tagged_tram else run.vehicle,
    found: run.calls[story.trip.from].at + find.after,
  })
}

// The last two days were cold, so they have more than their share.
fn clutter_items(today: Date) -> List<Item> {
  var rng = random.new(4), items = List<Item>()
  for (look, detail) in clutter.things(edit rng) {
    days_ago = 1 + rng.below(if rng.chance(0.13) { 2 } else { oldest_find })
    found = midnight(today, days_ago) + 7 * minutes.hour + rng.below(15 * minutes.hour)
    vehicle = timetable.trams[rng.below(timetable.trams.size)]
    items.push(Item { id: "", look, details: [detail], vehicle, found })
  }

  items
}
