import ./helpers { goose, mabel, small_life }

fn meaning(line: Str) -> Command { understand(line, small_life()) }

test "a blank line or a polite noise is a murmur" {
  expect meaning(each("", "  ", "...", "mm", "Hmmm.", "go on", "I see")) == :say(:murmur)
}

test "a protest is an interruption" {
  expect meaning(each("!", "wait", "No!", "excuse me", "but—")) == :say(:interruption)
}

test "he catches the first subject in a sentence" {
  expect meaning(each("goose", " GOOSE!", "wait, the goose and Mabel?")) == :say(:subject(goose))
  expect meaning("Mabel's") == :say(:subject(mabel))
}

test "any other word is a stray, with nothing in it but letters and digits" {
  expect meaning("café au lait") == :say(:stray("CAFÉ"))
  expect meaning("\u{1b}[2J") == :say(:stray("2J"))
}

test "notes, help and quit aren't said to him" {
  expect meaning(each("notes", "form")) == :notes
  expect meaning(each("help", "?")) == :help
  expect meaning("Quit") == :quit
}
