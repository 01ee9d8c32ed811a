// What README.md means by a possible pair and a near miss, said of the raw records, for proofs.
//
// pairing.stet is proved to agree with it. Don't merge them, or one slip would change both. They
// share only the search for words in common, and the comparison of names, which has its own claim.
import ./likeness
import ./records { Color, Item, Look, Loss }
import ./runs { Journey, Run }

pub spec fn is_possible(loss: Loss, item: Item, runs: [Run]) -> Bool {
  is_same_sort(loss.look, item.look)
    and may_be_called(item.look.color, loss.look.color)
    and loss.journey.earliest <= item.found <= loss.journey.latest + 7 * 24 * 60
    and (could_have_carried(loss.journey, item, runs) or has_gap(loss.journey, item.vehicle, runs))
}

pub spec fn is_near_miss(loss: Loss, item: Item, runs: [Run]) -> Bool {
  journey = loss.journey
  tram = could_have_carried(journey, item, runs) or has_gap(journey, item.vehicle, runs)
  week = item.found <= journey.latest + 7 * 24 * 60
  words = is_same_sort(loss.look, item.look)

  (loss.look.kind == item.look.kind or loss.look.kind == :other or item.look.kind == :other)
    and may_be_called(item.look.color, loss.look.color)
    and journey.earliest <= item.found <= journey.latest + 30 * 24 * 60
    and [tram, week, words].count(passes => not passes) == 1
}

// Two things that are both "other" are of one kind, and need no word in common.
spec fn is_same_sort(lost: Look, found: Look) -> Bool {
  lost.kind == found.kind
    or ((lost.kind == :other or found.kind == :other)
      and likeness.pairing_words(lost, found).size > 0)
}

// The table in README.md, with each pair written both ways round.
pub spec fn may_be_called(color: Color, name: Color) -> Bool {
  name == color or name == :mixed or match color {
    :black => name is :grey | :blue | :brown
    :grey => name is :black | :white
    :white => name is :grey
    :brown => name is :black | :orange
    :blue => name is :black | :green | :purple
    :green => name is :blue
    :yellow => name is :orange
    :orange => name is :brown | :yellow | :red
    :red => name is :orange | :pink
    :pink => name is :red | :purple
    :purple => name is :blue | :pink
    :mixed => true
  }
}

// The passenger could have boarded the item's vehicle by the time that it was found.
pub spec fn could_have_carried(journey: Journey, item: Item, runs: [Run]) -> Bool {
  any run in runs {
    run.vehicle == item.vehicle and any boards in 0..run.calls.size {
      run.calls[boards].at <= item.found
        and any leaves in 0..run.calls.size { journey.agrees(run, boards, leaves) }
    }
  }
}

// Too much is missing to say that this vehicle didn't carry the passenger.
spec fn has_gap(journey: Journey, vehicle: Str, runs: [Run]) -> Bool {
  vehicle == ""
    or not has_days(runs, vehicle, journey)
    or not any run in runs { fits(journey, run) }
}

// The vehicle's runs are loaded from two hours before the window until its end.
pub spec fn has_days(runs: [Run], vehicle: Str, journey: Journey) -> Bool {
  has_day(runs, vehicle, journey.earliest - 2 * 60)
    and has_day(runs, vehicle, journey.earliest)
    and has_day(runs, vehicle, journey.latest)
}

pub spec fn fits(journey: Journey, run: Run) -> Bool {
  any boards in 0..run.calls.size {
    any leaves in 0..run.calls.size { journey.agrees(run, boards, leaves) }
  }
}

// Some run of the vehicle starts on this minute's date, and some on its working day.
pub spec fn has_day(runs: [Run], vehicle: Str, minute: Int) -> Bool {
  starts_that_day(runs, vehicle, minute, 0) and starts_that_day(runs, vehicle, minute, 4 * 60)
}

pub spec fn starts_that_day(runs: [Run], vehicle: Str, minute: Int, begins: Int) -> Bool {
  any run in runs {
    run.vehicle == vehicle
      and (run.calls[0].at - begins).floor_div(24 * 60) == (minute - begins).floor_div(24 * 60)
  }
}

// The tests above depend on no run but these.
pub spec fn tells_of(journey: Journey, run: Run) -> Bool {
  fits(journey, run)
    or starts_either_day(run, journey.earliest - 2 * 60)
    or starts_either_day(run, journey.earliest)
    or starts_either_day(run, journey.latest)
}

spec fn starts_either_day(run: Run, minute: Int) -> Bool {
  run.calls[0].at.floor_div(24 * 60) == minute.floor_div(24 * 60)
    or (run.calls[0].at - 4 * 60).floor_div(24 * 60) == (minute - 4 * 60).floor_div(24 * 60)
}
