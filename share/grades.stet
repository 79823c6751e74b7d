// A laptop's quality. The cases go from the lowest grade to the best.
pub table Grade | letter: Str | summary: Str                             | as_minimum: Str {
  c             | "C"         | "Email, forms and homework"              | "Any grade"
  b             | "B"         | "Video calls and office work"            | "B or better"
  a             | "A"         | "Recent and fast, for demanding courses" | "A only"
}

pub table Grade.suits(self, minimum: Grade) -> Bool {
  :a | _        => true
  :b | :b or :c => true
  :c | :c       => true
  _  | _        => false
}

claim every grade: Grade {
  every minimum: Grade { grade.suits(minimum) == (Int(grade) >= Int(minimum)) }
}
