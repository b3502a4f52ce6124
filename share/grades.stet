// The grades that a school can have, from the youngest to the oldest.

pub table Grade | label: Str     | short: Str {
  pre_k         | "Pre-K"        | "PK"
  kindergarten  | "Kindergarten" | "K"
  grade_1       | "Grade 1"      | "1"
  grade_2       | "Grade 2"      | "2"
  grade_3       | "Grade 3"      | "3"
  grade_4       | "Grade 4"      | "4"
  grade_5       | "Grade 5"      | "5"
  grade_6       | "Grade 6"      | "6"
  grade_7       | "Grade 7"      | "7"
  grade_8       | "Grade 8"      | "8"
  grade_9       | "Grade 9"      | "9"
  grade_10      | "Grade 10"     | "10"
  grade_11      | "Grade 11"     | "11"
  grade_12      | "Grade 12"     | "12"
}

// The grades from `lowest` to `highest`, including both.
pub fn between(lowest: Grade, highest: Grade) -> List<Grade> {
  Grade.all.filter(grade => Int(lowest) <= Int(grade) <= Int(highest))
}

pub fn range_text(lowest: Grade, highest: Grade) -> Text {
  if lowest == highest { Text(lowest.short) } else { "{lowest.short}–{highest.short}" }
}

expect between(:pre_k, :grade_1) == [Grade.pre_k, Grade.kindergarten, Grade.grade_1]
expect range_text(:kindergarten, :grade_5) == "K–5" and range_text(:grade_9, :grade_9) == "9"

// Year groups move up in the table's order, and every claim takes that on trust.
expect Grade.all.map(grade => Text(grade.short)).join(" ") == "PK K 1 2 3 4 5 6 7 8 9 10 11 12"
