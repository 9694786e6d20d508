import ../rules/assignment { Student }
import ../shift
import ../simulation/names { name_of }

// This draws nothing for an attempt that can't be skipped.
pub view SkipButton(student: Student, index: Size) {
  if shift.night.grader.can_skip(student, index) {
    <button
      class="small"
      aria-label="Skip attempt {index + 1} by {name_of(student)}"
      on.click={shift.decide(:skip(student, u16(index)))}
    >
      "Skip"
    </button>
  }
}
