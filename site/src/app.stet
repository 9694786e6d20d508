import widgets/tooltips { Tooltips }
import ./dialogs
import ./views/chart { Chart }
import ./views/controls { Controls }
import ./views/figures { Figures }
import ./views/machines { Machines }
import ./views/seats { Seats }
import ./views/student_sheet { StudentSheet }
import ./views/top_bar { TopBar }

view Page() {
  <div class="dark">
    <TopBar/>
    <main class="console">
      <Figures/>
      <div class="deck">
        <Machines/>
        <Controls/>
        <Chart/>
        <Seats/>
      </div>
    </main>
    match dialogs.subject {
      some(:student(student)) => <StudentSheet student={student}/>
      none => {}
    }
    <Tooltips/>
  </div>
}
