// Everything that the desk has on file.
import icons { Icon }
import widgets/dialog
import widgets/tabs
import ../app { Layout }
import ../rules/desk { Desk }
import ../rules/sheets { Sheet }
import ../sample/sample
import ../state
import ./editor
import ./loading { Loader }
import ./room { Room }
import ./tables { ItemTable, LossTable, RunTable }

view Ledger(edit show: Sheet = :claims) at "/records" in Layout {
  <title>"Records · Lost on the Tram"</title>
  <main class="flow">
    <header>
      <hgroup>
        <h1>"Records"</h1>
        <p>"They’re kept in this browser, and sent nowhere."</p>
      </hgroup>
      <div class="row">
        <button class="ghost" on.click={await start_over(is_empty: false)}>
          "Restore the sample"
        </button>
        <button class="ghost" on.click={await start_over(is_empty: true)}>"Empty the desk"</button>
        <button on.click={editor.add(:loss)}><Icon name={icons.plus}/>"New claim"</button>
        <button on.click={editor.add(:item)}><Icon name={icons.plus}/>"New item"</button>
      </div>
    </header>
    <Loader/>
    <Room/>
    <tabs.Tabs
      id="records"
      aria-label="Records"
      items={Sheet.all}
      selected={@show}
      on.select={@show = value}
    >
      view label(sheet) { "{sheet.label} ({sheet.size_on(state.desk).with_commas()})" }
    </tabs.Tabs>
    <tabs.Panel id="records">
      match @show {
        :claims => <LossTable/>
        :items => <ItemTable/>
        :runs => <RunTable/>
      }
    </tabs.Panel>
  </main>
}

fn start_over(is_empty: Bool) {
  is_sure = await dialog.confirm(
    if is_empty { "Empty the desk?" } else { "Restore the made-up sample?" },
    detail: "All the claims, items, runs and decisions that are here now will go.",
    accept: "Start over",
    is_destructive: true,
  )
  if not is_sure { return }
  fresh = if is_empty { Desk() } else { sample.desk(state.today, stamp: state.new_stamp()) }
  state.change(desk => desk = copy fresh)
}
