// Everything that the desk has on file.
import widgets/tabs
import ../app { Layout }
import ../rules/sheets { Sheet }
import ../state
import ./tables { ItemTable, LossTable, RunTable }

view Ledger(edit show: Sheet = :claims) at "/records" in Layout {
  <title>"Records · Lost on the Tram"</title>
  <main class="flow">
    <header>
      <hgroup>
        <h1>"Records"</h1>
        <p>"They’re kept in this browser, and sent nowhere."</p>
      </hgroup>
    </header>
    <tabs.Tabs
      id="records"
      aria-label="Records"
      items={Sheet.all}
      selected={@show}
      on.select={@show = value}
    >
      view label(sheet) { "{sheet.label} ({sheet.size_on(state.desk).with_commas()})" }
    </tabs.Tabs>
    <tabs.Panel id="records">
      match @show {
        :claims => <LossTable/>
        :items => <ItemTable/>
        :runs => <RunTable/>
      }
    </tabs.Panel>
  </main>
}
