// A few signs to learn on before the run. They start slow, and are neither timed nor counted.

pub table Lesson | flash_ms: Int | tip: Str {
  slow           | 1000          | "This one stays lit for a whole second. Signs never have vowels."
  brisk          | 350           | "This one is quicker. If a letter escapes you, leave a gap in its place."
  real           | 100           | "This is the real speed. Don't read it: let it sink in, and wait for the arrow."
}

pub fn Lesson.next(self) -> Lesson? { Lesson.all.get(Int(self) + 1) }

expect Lesson.slow.next() == some(:brisk)
expect Lesson.real.next() is none
