// A laptop's quality. The cases go from the lowest grade to the best.
pub table Grade | letter: Str | as_minimum: Str | in_a_sentence: Str  | summary: Str {
  c             | "C"         | "Any grade"     | "any grade"         | "Email, forms and homework"
  b             | "B"         | "B or better"   | "grade B or better" | "Video calls and office work"
  a             | "A"         | "A only"        | "grade A"           | "Coding, design and college"
}

pub table Grade.suits(self, minimum: Grade) -> Bool {
  :a | _        => true
  :b | :b or :c => true
  :c | :c       => true
  _  | _        => false
}

claim every grade: Grade {
  every minimum: Grade { grade.suits(minimum) == (Int(grade) >= Int(minimum)) }
}
