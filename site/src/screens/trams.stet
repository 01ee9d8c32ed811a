// Every tram's day on one chart, where a claim can be followed across the fleet.
import icons { Icon }
import ../app { Layout }
import ../parts/labels { LineBadge }
import ../parts/thing { Thing }
import ../parts/timeline { Hours, Scale }
import ../queue/place
import ../rules/fleet { Shift }
import ../rules/minutes { clock }
import ../rules/pairing
import ../rules/queue { Case }
import ../rules/records { Item }
import ../rules/runs { Run }
import ../state

view Trams(edit follow: Text = "") at "/trams" in Layout {
  live days = fleet.days(state.desk)
  live case = state.cases.first_where(it => it.loss.id == @follow)
  live rides = if @case is some(it) {
    pairing.follow(it.loss.journey, state.desk.runs).rides
  } else {
    []
  }

  var chosen_day: Int? = none
  live wanted_day =
    @chosen_day else @rides.first().map(ride => minutes.service_day(ride.run.starts()))
  live day = @days.first_where(it => it == @wanted_day) else @days.first()

  <title>"Trams · Lost on the Tram"</title>
  <main class="flow">
    <header>
      <hgroup>
        <h1>"Trams"</h1>
        <p>"What each tram did all day, and what was found on it."</p>
      </hgroup>
      <div class="row">
        <select aria-label="Claim to follow" value={edit @follow} on.change={@chosen_day = none}>
          <option value="">"Follow a claim…"</option>
          for it in state.cases key it.loss.id {
            <option value={it.loss.id}>"{it.loss.name}, {it.loss.look.kind.noun}"</option>
          }
        </select>
        if @day is some(shown) {
          <select aria-label="Day" value={shown} on.change={@chosen_day = value}>
            for it in @days {
              <option value={it}>{labels.day(max(it, 0) * minutes.day)}</option>
            }
          </select>
        }
      </div>
    </header>
    if @case is some(it) { <Following case={it} ride_count={@rides.size}/> }
    if @day is some(shown) {
      <Chart day={shown} case={@case} ridden={@rides.map(ride => ride.run)} key={shown}/>
    } else {
      <div class="empty">
        <Icon name={icons.route_off}/>
        <p>"No runs have been loaded. Load some under " <a href="/records">"Records"</a> "."</p>
      </div>
    }
  </main>
}

view Following(case: Case, ride_count: Int) {
  journey = case.loss.journey

  <p class="following" role="status">
    <LineBadge line={journey.line}/>
    "{labels.route(journey)}, boarded {labels.window(journey)}. "
    <b>"{ride_count.with_noun("run", "runs")} could have carried {case.loss.name}."</b>
  </p>
}

view Chart(day: Int, case: Case?, ridden: List<Run>) {
  live shifts = fleet.shifts(state.desk, day)
  live scale = timeline.around(@shifts.flat_map(moments))
  var opened: Run? = none

  <div class="panel">
    <div class="scroller">
      <div class="chart" class.is-following={case is not none}>
        <span></span>
        <Hours scale={@scale}/>
        for shift in @shifts {
          <b class="code">{shift.vehicle}</b>
          <div class="lane" role="group" aria-label="Tram {shift.vehicle}">
            for i, run in shift.runs key i {
              <button
                class="plain run line-{labels.line_color(run.line)}"
                class.ridden={ridden.has(run)}
                aria-label="Tram {shift.vehicle}, line {run.line} at {clock(run.starts())}"
                aria-pressed={@opened == run}
                style.left="{@scale.place(run.starts())}%"
                style.width="{@scale.width(run.starts(), run.ends())}%"
                on.click={@opened = run}
              >
                {run.line}
              </button>
            }
            for item in shift.finds { <Find item={item} case={case} scale={@scale}/> }
          </div>
        }
      </div>
    </div>
    if @opened is some(run) {
      <Stops run={run}/>
    } else {
      <p class="muted">"Choose a run to see its stops."</p>
    }
  </div>
}

fn moments(shift: Shift) -> List<Int> {
  shift.runs.flat_map(run => [Int(run.starts()), run.ends()])
    + shift.finds.map(item => Int(item.found))
}

view Find(item: Item, case: Case?, scale: Scale) {
  about = "{item.look.title()} {item.id}, found {clock(item.found)}"

  <span class="find" title={about} style.left="{scale.place(item.found)}%">
    if case is some(it) and it.pairs.any(pair => pair.item.id == item.id) {
      <a href="/" aria-label={about} on.click={place.go_to(it.loss.id, item: item.id)}>
        <Thing look={item.look} size={20}/>
      </a>
    } else {
      <span role="img" aria-label={about}><Thing look={item.look} size={20}/></span>
    }
  </span>
}

view Stops(run: Run) {
  <ol class="stops line-{labels.line_color(run.line)}" aria-label="Stops">
    for i, call in run.calls key i { <li><b>{clock(call.at)}</b> " {call.stop}"</li> }
  </ol>
}
