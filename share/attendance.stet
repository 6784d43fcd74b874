// Whether a singer is at a rehearsal. They or a teacher can say, and the latest answer counts.
pub table Attendance | label: Str {
  unanswered         | "No answer"
  coming             | "Coming"
  away               | "Away"
}
