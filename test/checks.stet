// Times a script's questions, and checks their answers.

import moments { Problem }

pub data WrongAnswer { question: Text }

data TooSlow { question: Text, took: Duration, limit: Duration }

pub fn timed<T>(question: Str, limit: Duration?, work: fn() -> T fails Problem) -> T {
  start = Clock.monotonic()
  answer = work()
  took = Clock.monotonic() - start
  Console.print("{question}: {took}")
  if limit is some(most) and took > most { fail TooSlow { question, took, limit: most } }
  answer
}

pub fn check_within<T: Equal>(
  question: Str,
  limit: Duration,
  expected: T,
  work: fn() -> T fails Problem,
) {
  if timed(question, limit, () => work()) != expected { fail WrongAnswer { question } }
}

// For a short answer with no time limit. A wrong one is shown with its question.
pub fn check(question: Str, expected: Str, work: fn() -> Text fails Problem) {
  answer = timed(question, none, () => work())
  if answer != expected { fail WrongAnswer { question: "{question} gave {answer}" } }
}
