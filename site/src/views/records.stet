// The tables under the console.
import widgets/tabs
import ./tables/test_table { TestTable }

pub table Tab | label: Str {
  tests       | "Tests"
}

var selected = Tab.tests

pub view Records() {
  <section class="panel" id="records" aria-label="Records">
    <tabs.Tabs
      id="tables"
      aria-label="Records"
      items={Tab.all}
      selected={@selected}
      on.select={@selected = value}
    >
      view label(tab) { {tab.label} }
    </tabs.Tabs>
    <tabs.Panel id="tables" class="stack">
      match @selected {
        :tests => <TestTable/>
      }
    </tabs.Panel>
  </section>
}
