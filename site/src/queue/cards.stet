// The two halves of a pair: what the passenger said, and the tag on the item.
import ../ledger/editor { CorrectButton }
import ../parts/labels { LineBadge, Marked }
import ../parts/thing { Thing }
import ../rules/records { Item, Loss }
import ../rules/strict { Term }

pub view LossCard(loss: Loss, marked: [Term] = []) {
  <article class="panel loss" aria-label="The claim">
    <header>
      <hgroup>
        <p class="eyebrow">"Lost · {loss.id}"</p>
        <h2>{loss.look.title()}</h2>
      </hgroup>
      <CorrectButton id={loss.id} on.press={editor.correct_loss(loss)}/>
    </header>
    if not loss.look.description.is_empty() {
      <p class="description">"“" <Marked text={loss.look.description} marked={marked}/> "”"</p>
    }
    <footer>
      <p><LineBadge line={loss.journey.line}/>{labels.route(loss.journey)}</p>
      <p class="muted">"Boarded {labels.window(loss.journey)}"</p>
    </footer>
  </article>
}

pub view ItemTag(item: Item, marked: [Term]) {
  <article class="panel tag" aria-label="The item">
    <header>
      <hgroup>
        <p class="eyebrow">"Found · {item.id}"</p>
        <h2>{item.look.title()}</h2>
      </hgroup>
      <CorrectButton id={item.id} on.press={editor.correct_item(item)}/>
    </header>
    <p class="description"><Marked text={item.look.description} marked={marked}/></p>
    <footer>
      <p>{labels.place(item)}</p>
      <p class="muted">"Found {labels.moment(item.found)}"</p>
    </footer>
    <div class="picture"><Thing look={item.look} size={62}/></div>
  </article>
}
