// The made-up students' names.
import ../rules/assignment { Student, class_size }

const given_names = split(
  "Ada Bao Carmen Dev Elif Farid Greta Hugo Imani Jonas Keiko Luca Maya Nils Omar Priya Quinn "
    + "Rosa Sami Tariq Uma Viktor Wren Ximena Yusuf Zoe Anika Bruno Chloe Dmitri Esme Felix Gita "
    + "Hana Ivan Jade Kofi Lena Mateo Noor Otis Paloma Ravi"
)

const family_names = split(
  "Okafor Lindqvist Tanaka Moreau Patel Novak Reyes Haddad Kim Walsh Silva Petrov Chen Mensah "
    + "Rossi Yilmaz Nguyen Berg Costa Singh Dubois Park Adeyemi Kowalski Ortiz Sato Fischer Rahman "
    + "Byrne Vargas Cohen Diallo Jensen Marin Osei Zhou Varga"
)

fn split(words: Str) -> List<Text> { words.split(' ').list().map(word => "{word}") }

// The two lists' sizes have no common factor, so no pair comes round twice.
pub fn name_of(student: Student) -> Text {
  "{given_names[student % given_names.size]} {family_names[student % family_names.size]}"
}

pub fn initials_of(student: Student) -> Text {
  split(name_of(student)).map(word => "{word.first_bytes(1)}").join("")
}

expect name_of(0) == "Ada Okafor" and initials_of(0) == "AO"
expect Set.of(List.filled_by(class_size, student => name_of(student))).size == class_size
