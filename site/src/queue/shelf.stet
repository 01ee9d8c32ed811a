// All the lookalikes on the shelf, in heaps by what rules them out.
import ../parts/labels
import ../parts/thing { Thing }
import ../rules/pairing { Finding }
import ../rules/queue { Case, Sifted }
import ../rules/records { Item }
import ../state
import ./decision
import ./place

// A larger heap is still counted in full.
const most_drawn = 400

table Heap     | label: Str                               | finding: Finding {
  tram         | "On a tram that can’t have carried them" | :failed(:tram)
  found_before | "Found before the journey"               | :found_before
  week         | "Found over a week later"                | :failed(:week)
  color        | "Another color"                          | :failed(:color)
}

pub view Shelf(case: Case) {
  live sifted = queue.sift(state.desk, case.loss)
  var is_listed = false

  <section class="panel shelf">
    <header>
      <h2>
        "{@sifted.size.with_commas()} like it on the shelf, and {case.pairs.size} could be theirs"
      </h2>
      if @sifted.any(it => not it.is_pair) {
        <button
          class="small ghost lister"
          aria-pressed={@is_listed}
          on.click={@is_listed = not @is_listed}
        >
          "List the ruled-out items"
        </button>
      }
    </header>
    if not case.pairs.is_empty() {
      <Row label="Could be theirs" count={case.pairs.size}>
        for i, pair in case.pairs key pair.item.id {
          <button
            class="small"
            aria-label="Show {pair.item.id}"
            aria-pressed={i == place.pair_index}
            on.click={place.go_to(case.loss.id, item: pair.item.id)}
          >
            <Thing look={pair.item.look} size={20}/>
            <span class="code">{pair.item.id}</span>
          </button>
        }
      </Row>
    }
    rejected = @sifted.filter(it => it.is_rejected and it.is_pair)
    if not rejected.is_empty() {
      <Row label="Rejected by you" count={rejected.size}>
        for it in rejected key it.item.id {
          <button class="small ghost" on.click={decision.reconsider(case.loss.id, it.item.id)}>
            "Reconsider {it.item.id}"
          </button>
        }
      </Row>
    }
    for heap in Heap.all {
      <RuledOut
        label={heap.label}
        heap={@sifted.filter(it => not it.is_pair and it.finding == heap.finding)}
        is_listed={@is_listed}
      />
    }
  </section>
}

view RuledOut(label: Str, heap: List<Sifted>, is_listed: Bool) {
  if heap.is_empty() { return }
  <Row label={label} count={heap.size}>
    if is_listed {
      <ul>
        for it in heap key it.item.id { <li>{caption(it.item)}</li> }
      </ul>
    } else {
      for it in heap[..min(heap.size, most_drawn)] key it.item.id {
        <span class="ruled-out" title={caption(it.item)}>
          <Thing look={it.item.look} size={17}/>
        </span>
      }
    }
  </Row>
}

fn caption(item: Item) -> Text {
  "{item.id} · {labels.place(item)} · {labels.moment(item.found)}"
}

view Row(label: Str, count: Int, children: view()) {
  <div class="heap">
    <p><b>{count.with_commas()}</b> " " <span>{label}</span></p>
    <div class="things">children()</div>
  </div>
}
