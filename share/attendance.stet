// Whether a singer is at a rehearsal. It's their own answer, unless a teacher has corrected it.
pub table Attendance | label: Str {
  unanswered         | "No answer"
  coming             | "Coming"
  away               | "Away"
}
