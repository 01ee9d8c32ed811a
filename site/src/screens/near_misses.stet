// The overdue near misses, under each open claim that keeps them from disposal.
import widgets/toasts
import ../parts/labels { LineBadge }
import ../parts/thing { Thing }
import ../queue/by_hand { PairButton }
import ../rules/disposal { HeldMiss }
import ../rules/records { ItemId, Loss }
import ../state

pub view NearMissList() {
  live claims = disposal.near_misses(state.desk, state.today)

  if @claims.is_empty() { return }
  <section class="near-misses">
    <hgroup>
      <h2>"Overdue, but a near miss for an open claim"</h2>
      <p>
        "Each fails just one test. It’s kept until you release it, or the claim is no longer open."
      </p>
    </hgroup>
    for it in @claims key it.loss.id { <UnderClaim loss={it.loss} held={it.held}/> }
  </section>
}

view UnderClaim(loss: Loss, held: List<HeldMiss>) {
  <article class="panel" aria-label="Near misses for {loss.name}">
    <header>
      <hgroup>
        <h3>"{loss.name} · {loss.id} · {labels.describe(loss.look)}"</h3>
        <p>
          <LineBadge line={loss.journey.line}/>
          "{labels.route(loss.journey)}, boarded {labels.window(loss.journey)}"
        </p>
      </hgroup>
      <button
        class="small"
        aria-label="Release all for {loss.name}"
        on.click={release(loss, held.map(miss => miss.item.id))}
      >
        "Release all"
      </button>
    </header>
    <ul class="list">
      for miss in held key miss.item.id {
        item = miss.item
        <li>
          <Thing look={item.look}/>
          <div class="about">
            "{item.id} · {labels.describe(item.look)}"
            <small>"{labels.place(item)} · {labels.moment(item.found)}"</small>
          </div>
          <span class="badge warning">{labels.failure(miss.failed)}</span>
          <button
            class="small ghost"
            aria-label="Release {item.id} for {loss.name}"
            on.click={release(loss, [item.id])}
          >
            "Release"
          </button>
          if state.desk.is_searching(loss.id) { <PairButton loss={loss} item={item}/> }
        </li>
      }
    </ul>
  </article>
}

fn release(loss: Loss, ids: List<ItemId>) {
  if state.decide(desk => desk.release(loss.id, ids)) {
    toasts.show("Released {ids.size.with_noun("item", "items")} from {loss.name}’s claim.")
  }
}
