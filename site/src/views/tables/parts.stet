// What the tables of students have in common.
import extra/data_table { Query }
import ../../dialogs
import ../../rules/assignment { Student }
import ../../simulation/names { name_of }

pub const first_page = Query { page_size: 10 }

pub view StudentLink(student: Student) {
  <button class="link" on.click={dialogs.open(:student(student))}>{name_of(student)}</button>
}
