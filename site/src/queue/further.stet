// What lies beyond a claim's pairs: its near misses.
import widgets/toasts
import ../parts/labels { Marked }
import ../parts/thing { Thing }
import ../rules/further { NearMiss }
import ../rules/records { Item, Loss }
import ../state

pub view NearMisses(loss: Loss) {
  live misses = further.near_misses(state.desk, loss)
  live rejected = further.rejected_misses(state.desk, loss)

  <section class="panel misses" aria-label="Near misses">
    <hgroup>
      <h2>{@misses.size.with_noun("near miss", "near misses")}</h2>
      <p class="muted">"A near miss fails just one test. Its details are for staff only."</p>
    </hgroup>
    if not @rejected.is_empty() {
      <p class="row rejected">
        "Rejected by you:"
        for item in @rejected {
          <button
            class="small ghost"
            on.click={_ = state.decide(desk => desk.reconsider(loss.id, item.id))}
          >
            "Reconsider {item.id}"
          </button>
        }
      </p>
    }
    if not @misses.is_empty() {
      <ul class="list">
        for miss in @misses key miss.item.id row_height 110 { <MissRow loss={loss} miss={miss}/> }
      </ul>
    }
  </section>
}

view MissRow(loss: Loss, miss: NearMiss) {
  item = miss.item

  <li class.lead={miss.is_lead()}>
    <Thing look={item.look}/>
    <div class="about">
      <About item={item} marked={miss.leads.flat_map(lead => lead.words)}/>
      for i, lead in miss.leads key i {
        <p class="said">"They said “" <Marked text={lead.said} marked={lead.words}/> "”"</p>
      }
      <p class="row badges">
        if miss.is_lead() { <span class="badge success">"Lead"</span> }
        <span class="badge warning">{labels.failure(miss.failed)}</span>
      </p>
    </div>
    <button class="small ghost" aria-label="Reject {item.id}" on.click={reject(loss, item)}>
      "Reject"
    </button>
  </li>
}

view About(item: Item, marked: [Text] = []) {
  <p class="what"><b class="code">{item.id}</b> " · {labels.describe(item.look)}"</p>
  <p class="muted where">"{labels.place(item)} · {labels.moment(item.found)}"</p>
  for i, detail in item.details key i {
    <p class="secret-detail">
      <span class="muted">"{detail.topic.label}: "</span>
      <Marked text={detail.text} marked={marked}/>
    </p>
  }
}

fn reject(loss: Loss, item: Item) {
  if state.decide(desk => desk.reject(loss.id, item.id)) {
    toasts.show("{item.id} is rejected for {loss.name}.")
  }
}
