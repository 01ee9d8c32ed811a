// The queue: the open claims down one side, and one pair at a time beside them.
import icons { Icon }
import ../app { Layout }
import ../parts/thing { Thing }
import ../rules/queue { Case, Pair, Stage }
import ../state
import ./asking { Asking }
import ./by_hand { HandMark }
import ./cards { ItemTag, LossCard }
import ./decision { Decision }
import ./further { Further }
import ./place
import ./shelf { Shelf }
import ./vehicle_day { Untraced, VehicleDay }

view Queue() at "/" in Layout {
  task hold_the_pair {
    run while not place.is_held

    place.hold()
  }

  <title>"Lost on the Tram"</title>
  if place.case is some(case) {
    <main class="queue">
      <CaseList current={case.loss.id}/>
      <div class="case">
        <Heading case={case}/>
        if place.pair is some(pair) {
          <PairSheet case={case} pair={pair} key={(case.loss.identity(), pair.item.id)}/>
        } else {
          <NothingFound case={case}/>
        }
        <Further loss={case.loss} key={case.loss.identity()}/>
      </div>
    </main>
  } else {
    <main class="flow narrow">
      <div class="empty">
        <Icon name={icons.party_popper}/>
        <h1>"Nobody is waiting"</h1>
        <p>
          "There are no claims in the queue. Add some under " <a href="/records">"Records"</a> "."
        </p>
      </div>
    </main>
  }
}

view CaseList(current: Str) {
  <aside aria-label="Open claims">
    for stage in Stage.all if state.cases.any(case => case.stage() == stage) {
      <h2 class="eyebrow">{stage.label}</h2>
      for case in state.cases if case.stage() == stage key case.loss.id {
        <button
          class="plain claimant"
          aria-label="Open {case.loss.name}’s claim"
          aria-current={if case.loss.id == current { "true" }}
          on.click={place.go_to(case.loss.id)}
        >
          <Thing look={case.loss.look}/>
          <span>
            <strong>{case.loss.name}</strong>
            <small>
              "{case.loss.look.title()} · {case.pairs.size.with_noun("pair", "pairs")}"
              if case.lead_count > 0 { " · " <b>{case.lead_count.with_noun("lead", "leads")}</b> }
            </small>
          </span>
        </button>
      }
    }
  </aside>
}

view Heading(case: Case) {
  <header id="heading">
    <h1>
      if case.pairs.is_empty() {
        "Nothing yet for {case.loss.name}"
      } else {
        "Is this {case.loss.name}’s?"
      }
    </h1>
    if case.pairs.size > 1 {
      <div class="pager">
        <button class="icon" aria-label="Previous pair" on.click={place.step_pair(-1)}>
          <Icon name={icons.chevron_left}/>
        </button>
        <span role="status">"Pair {place.pair_index + 1} of {case.pairs.size}"</span>
        <button class="icon" aria-label="Next pair" on.click={place.step_pair(1)}>
          <Icon name={icons.chevron_right}/>
        </button>
      </div>
    }
  </header>
}

view PairSheet(case: Case, pair: Pair) {
  <div class="sheet">
    <div class="evidence">
      <div class="cards">
        <LossCard loss={case.loss} marked={pair.shared_words}/>
        <ItemTag item={pair.item} marked={pair.shared_words}/>
      </div>
      if pair.by_hand is some(it) { <HandMark reason={it.reason} failed={it.failed}/> }
      if pair.ride is some(ride) {
        <VehicleDay ride={ride} item={pair.item}/>
      } else if pair.by_hand?.failed.has(:tram) != true {
        <Untraced loss={case.loss} item={pair.item} is_by_hand={pair.by_hand is not none}/>
      }
    </div>
    <div class="verdict">
      <Asking case={case} item={pair.item}/>
      <Decision loss={case.loss} item={pair.item}/>
    </div>
    <Shelf case={case}/>
  </div>
}

view NothingFound(case: Case) {
  <div class="sheet alone">
    <div class="cards">
      <LossCard loss={case.loss}/>
      <div class="empty">
        <Icon name={icons.search_x}/>
        <p>
          if case.lead_count > 0 {
            "There’s no pair, but a near miss below has a detail like one that they described."
          } else {
            "Nothing on the shelf fits. The claim stays open, and each new item is tried against it."
          }
        </p>
      </div>
    </div>
    <Shelf case={case}/>
  </div>
}
