// The whole class at a glance. The Students table is the way to the same sheets by keyboard, so
// these three hundred buttons stay out of the tab order.
import ../dialogs
import ../rules/grade { Status }
import ../shift
import ../simulation/names { name_of }
import ./statuses { describe_grade, status_label }

pub view Seats() {
  <section class="panel" id="class">
    <header>
      <h2>"The class"</h2>
      <p class="hint">"Brighter green is a higher grade."</p>
    </header>
    <div class="seats">
      for student, grade in shift.grades key student {
        words = "{name_of(student)}: {describe_grade(grade)}"
        <button
          class="plain seat grade-{grade.status.name}"
          style.--points={grade.points else 0}
          tabindex="-1"
          aria-label={words}
          data-tip={words}
          on.click={dialogs.open(:student(student))}
        ></button>
      }
    </div>
    <ul class="legend">
      for status in Status.all {
        count = shift.grades.count(grade => grade.status == status)
        <li class="grade-{status.name}">"{status_label(status)} " <b>"{count}"</b></li>
      }
    </ul>
  </section>
}
