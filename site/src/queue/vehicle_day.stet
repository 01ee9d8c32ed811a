// The evidence from the runs: the tram's day, with the ride and the find marked on it.
import icons { Icon }
import locale
import ../parts/labels { LineBadge }
import ../parts/thing { Thing }
import ../parts/timeline { Hours }
import ../rules/itinerary { Whereabouts }
import ../rules/minutes { clock }
import ../rules/pairing
import ../rules/records { Item, Loss }
import ../rules/runs { Ride, Run }
import ../state

pub view VehicleDay(ride: Ride, item: Item) {
  live traced = itinerary.trace(state.desk.runs, ride, item)

  <section class="panel">
    <header>
      <h2>"Tram {ride.run.vehicle} on {labels.day(ride.run.starts())}"</h2>
      <span class="badge success"><Icon name={icons.check}/>"Could have carried them"</span>
    </header>
    <Track day={@traced.day} ride={ride} item={item}/>
    <ol class="story">
      <li>
        <b>"{clock(ride.boarding().at)}–{clock(ride.leaving().at)}"</b>
        <span>
          <LineBadge line={ride.run.line}/>"{ride.boarding().stop} → {ride.leaving().stop}"
        </span>
      </li>
      <li>
        <b>"{minutes.length(item.found - ride.boarding().at)} aboard"</b>
        <span>{later_runs(@traced.since)}</span>
      </li>
      <li>
        <b>{found_at(ride, item)}</b>
        <span>{found_where(@traced.found)}</span>
      </li>
    </ol>
  </section>
}

fn is_found_that_day(ride: Ride, item: Item) -> Bool {
  minutes.service_day(item.found) == minutes.service_day(ride.run.starts())
}

view Track(day: [Run], ride: Ride, item: Item) {
  boards = ride.boarding().at
  ends = day.map(run => run.starts()) + day.map(run => run.ends())
  scale = timeline.around(if is_found_that_day(ride, item) { ends + [item.found] } else { ends })

  <div class="track" aria-hidden="true">
    <div class="markers">
      <div
        class="aboard"
        style.left="{scale.place(boards)}%"
        style.width="{scale.width(boards, item.found)}%"
      ></div>
      <div class="marker rider" style.left="{scale.place(boards)}%">
        <Icon name={icons.user_round}/>
      </div>
      <div class="marker find" style.left="{scale.place(item.found)}%">
        <Thing look={item.look} size={22}/>
      </div>
    </div>
    <div class="runs">
      for i, run in day key i {
        <div
          class="run line-{labels.line_color(run.line)}"
          class.ridden={run == ride.run}
          class.with-item={run.ends() >= boards and run.starts() <= item.found}
          style.left="{scale.place(run.starts())}%"
          style.width="{scale.width(run.starts(), run.ends())}%"
        >
          {run.line}
        </div>
      }
    </div>
    <Hours scale={scale}/>
  </div>
}

fn later_runs(since: [Run]) -> Text {
  if since.is_empty() { return "No other run in between" }
  lines = itinerary.lines_of(since)
  noun = if lines.size == 1 { "line" } else { "lines" }
  "{since.size.with_noun("more run", "more runs")}, on {noun} {locale.list(lines)}"
}

fn found_at(ride: Ride, item: Item) -> Text {
  if is_found_that_day(ride, item) {
    "Found {clock(item.found)}"
  } else {
    "Found {labels.moment(item.found)}"
  }
}

fn found_where(found: Whereabouts) -> Text {
  match found {
    :running(line, stop) => "On line {line}, after {stop}"
    :standing(stop) => "After its run to {stop}"
    :not_loaded => "No run is loaded for that time"
  }
}

pub view Untraced(loss: Loss, item: Item, is_by_hand: Bool) {
  live has_rides = not pairing.follow(loss.journey, state.desk.runs).rides.is_empty()

  <section class="panel">
    <header>
      <h2>"The tram can’t be followed"</h2>
      <span class="badge warning"><Icon name={icons.route_off}/>"Not ruled out"</span>
    </header>
    <p class="gap">
      if item.vehicle.is_empty() {
        "Nobody noted which tram this was found on."
      } else if @has_rides {
        "Tram {item.vehicle}’s runs for the time of this journey haven’t been loaded."
      } else {
        "No loaded run agrees with this journey. Check its line and stops, or load that day’s runs."
      }
      if not is_by_hand { " Only the description and the dates pair these two." }
    </p>
  </section>
}
