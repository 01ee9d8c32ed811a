// What lies beyond a claim's pairs: its near misses, and a search of the whole shelf.
import widgets/toasts
import ../parts/labels { Failures, Marked }
import ../parts/thing { Thing }
import ../rules/further { Match, Matches, NearMiss }
import ../rules/records { Item, Loss }
import ../rules/strict { Term }
import ../state
import ./by_hand { PairButton }

// A longer list is drawn as it's scrolled to, so that it doesn't slow each decision.
const most_drawn = 40

pub view Further(loss: Loss) {
  <div class="further">
    <Search loss={loss}/>
    <NearMisses loss={loss}/>
  </div>
}

view NearMisses(loss: Loss) {
  live misses = further.near_misses(state.desk, loss)
  live rejected = further.rejected_misses(state.desk, loss)

  <section class="panel misses" aria-label="Near misses">
    <hgroup>
      <h2>{@misses.size.with_noun("near miss", "near misses")}</h2>
      <p class="muted">"A near miss fails just one test. Its details are for staff only."</p>
    </hgroup>
    if not @rejected.is_empty() {
      <p class="row rejected">
        "Rejected by you:"
        for item in @rejected {
          <button
            class="small ghost"
            on.click={_ = state.decide(desk => desk.reconsider(loss.id, item.id))}
          >
            "Reconsider {item.id}"
          </button>
        }
      </p>
    }
    if not @misses.is_empty() {
      <ul class="list">
        if @misses.size <= most_drawn {
          for miss in @misses key miss.item.id { <MissRow loss={loss} miss={miss}/> }
        } else {
          for miss in @misses key miss.item.id row_height 110 { <MissRow loss={loss} miss={miss}/> }
        }
      </ul>
    }
  </section>
}

view MissRow(loss: Loss, miss: NearMiss) {
  item = miss.item

  <li class.lead={miss.is_lead()}>
    <Thing look={item.look}/>
    <div class="about">
      <About item={item} marked={miss.leads.flat_map(lead => lead.words)}/>
      for i, lead in miss.leads key i {
        <p class="said">"They said “" <Marked text={lead.said} marked={lead.words}/> "”"</p>
      }
      <p class="row">
        if miss.is_lead() { <span class="badge success">"Lead"</span> }
        <Failures failed={[miss.failed]}/>
      </p>
    </div>
    <div class="row actions">
      <button class="small ghost" aria-label="Reject {item.id}" on.click={reject(loss, item)}>
        "Reject"
      </button>
      <PairButton loss={loss} item={item}/>
    </div>
  </li>
}

view Search(loss: Loss) {
  var typed = ""
  live matches = further.search(state.desk, loss, @typed)

  <section class="panel search">
    <h2>"Look further"</h2>
    <label>
      "Search the whole shelf"
      <input
        type="search"
        placeholder="Id, kind, color, description or detail"
        value={edit @typed}
      />
    </label>
    <p class="muted" role="status">
      if @matches is some(matches) { {tally(matches)} }
    </p>
    if @matches is some(matches) and not matches.shown.is_empty() {
      <ul class="list">
        for it in matches.shown key it.item.id { <MatchRow loss={loss} found={it}/> }
      </ul>
    }
  </section>
}

fn tally(matches: Matches) -> Text {
  (shown, more, early) = (matches.shown.size, matches.more, matches.early)
  if shown == 0 and early == 0 { return "Nothing on the shelf matches." }
  was = if early == 1 { "was" } else { "were" }
  if shown == 0 {
    return "{early.with_noun("match", "matches")} {was} found before the journey."
  }

  var text = "{shown.with_noun("match", "matches")}"
  text += if more > 0 { " shown, and {more.with_commas()} more." } else { "." }
  if early > 0 {
    text += " {early.with_commas()} more {was} found before the journey."
  }

  text
}

view MatchRow(loss: Loss, found: Match) {
  item = found.item

  <li>
    <Thing look={item.look}/>
    <div class="about">
      <About item={item}/>
      <p class="row">
        match found.standing {
          :paired => <span class="badge success">"Already a pair"</span>
          :rejected => <span class="badge danger">"Rejected by you"</span>
          :unpaired => {}
        }
        <Failures failed={found.failed}/>
      </p>
    </div>
    if found.standing != :paired { <PairButton loss={loss} item={item}/> }
  </li>
}

view About(item: Item, marked: [Term] = []) {
  <p class="what"><b class="code">{item.id}</b> " · {labels.describe(item.look)}"</p>
  <p class="muted where">"{labels.place(item)} · {labels.moment(item.found)}"</p>
  for i, detail in item.details key i {
    <p class="secret-detail">
      <span class="muted">"{detail.topic.label}: "</span>
      <Marked text={detail.text} marked={marked}/>
    </p>
  }
}

fn reject(loss: Loss, item: Item) {
  if state.decide(desk => desk.reject(loss.id, item.id)) {
    toasts.show("{item.id} is rejected for {loss.name}.")
  }
}
