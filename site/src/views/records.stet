// The tables under the console.
import widgets/tabs
import ../shift
import ./decisions { Decisions }
import ./tables/change_table { ChangeTable }
import ./tables/misled_table { MisledTable }
import ./tables/queue_table { QueueTable }
import ./tables/student_table { StudentTable }
import ./tables/test_table { TestTable }

pub table Tab | label: Str {
  tests       | "Tests"
  queue       | "Queue"
  students    | "Students"
  changes     | "Changed grades"
  misled      | "Misled"
  decisions   | "Your decisions"
}

var selected = Tab.tests

pub fn show(tab: Tab) {
  @selected = tab
  Window.scroll_into_view("records")
}

fn count_for(tab: Tab) -> Int {
  match tab {
    :changes => shift.night.grader.changes.size
    :misled => shift.misled.size
    else => 0
  }
}

pub view Records() {
  <section class="panel" id="records" aria-label="Records">
    <tabs.Tabs
      id="tables"
      aria-label="Records"
      items={Tab.all}
      selected={@selected}
      on.select={@selected = value}
    >
      view label(tab) {
        <span>{tab.label}</span>
        if count_for(tab) > 0 { <span class="badge warning">"{count_for(tab)}"</span> }
      }
    </tabs.Tabs>
    <tabs.Panel id="tables" class="stack">
      match @selected {
        :tests => <TestTable/>
        :queue => <QueueTable/>
        :students => <StudentTable/>
        :changes => <ChangeTable/>
        :misled => <MisledTable/>
        :decisions => <Decisions/>
      }
    </tabs.Panel>
  </section>
}
