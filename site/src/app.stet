import widgets/dialog { ConfirmDialog }
import widgets/shortcuts
import widgets/toasts { ToastList }
import widgets/tooltips { Tooltips }
import ./dialogs
import ./views/briefing { Briefing }
import ./views/chart { Chart }
import ./views/controls { Controls }
import ./views/credit_choice { CreditDialog }
import ./views/ending { Ending }
import ./views/figures { Figures }
import ./views/help { Help }
import ./views/keys
import ./views/machines { Machines }
import ./views/records { Records }
import ./views/seats { Seats }
import ./views/student_sheet { StudentSheet }
import ./views/test_dialog { TestDialog }
import ./views/top_bar { TopBar }
import ./shift

// Every question is asked in the one way that holds the clock.
claim never uses dialog.confirm except [dialogs.ask]

view Page() {
  var listener = shortcuts.Listener()

  <div
    class="dark"
    on.keydown={if @listener.press(event, keys.commands) is some(id) { keys.perform(id) }}
  >
    <TopBar/>
    <main class="console">
      if shift.night.is_over() { <Ending/> } else { <Briefing/> }
      <Figures/>
      <div class="deck">
        <Machines/>
        <Controls/>
        <Chart/>
        <Seats/>
      </div>
      <Records/>
    </main>
    match dialogs.subject {
      some(:student(student)) => <StudentSheet student={student}/>
      some(:test(test)) => <TestDialog test={test}/>
      some(:credit(test, coverage)) => <CreditDialog test={test} coverage={coverage}/>
      some(:help) => <Help/>
      some(:question) | none => {}  // ConfirmDialog draws a question.
    }
    <ConfirmDialog/>
    <ToastList/>
    <Tooltips/>
  </div>
}
