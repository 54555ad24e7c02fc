// Makes sense of a line that the player typed.
import unicode
import ./life { Life }
import ./talk { Move }

pub type Command = say(Move) | notes | help | quit

const murmurs: List<Text> = [
  "AH", "OH", "UH", "UM", "YES", "YEAH", "AYE", "OK", "OKAY", "GO", "I", "QUITE", "REALLY", "RIGHT",
  "WELL", "MURMUR",
]

// These interrupt him only as the first word. WAIT and STOP do so anywhere.
const interruptions: List<Text> = [
  "NO", "BUT", "SORRY", "EXCUSE", "HANG", "HOLD", "AHEM", "HEY", "OI", "INTERRUPT", "QUIT",
]

// He only catches one word of a sentence: the first subject in it, or else a WAIT or a STOP, or
// else its first word. A first word that asks for the notes or the help yields only to a subject.
pub fn understand(line: Str, life: Life) -> Command {
  claim if result is :say(:subject(tale)) { 0 <= tale < life.tales.size }

  shouted = unicode.upper(line)
  words = unicode
    .split_where(shouted, c => not unicode.is_letter(c) and not c.is_digit())
    .filter(word => not word.is_empty())
  for word in words {
    if life.find(word) is some(subject) { return :say(:subject(subject)) }
  }

  first = words.first() else return match line.trim() {
    "?" => :help
    else => :say(if line.has('!') { :interruption } else { :murmur })
  }

  if first == "NOTES" or first == "FORM" { return :notes }
  if first == "HELP" { return :help }
  if first == "QUIT" and words.size == 1 { return :quit }  // "Quit rambling!" is meant for him.
  if words.any(word => word == "WAIT" or word == "STOP") { return :say(:interruption) }
  if interruptions.has(first) { return :say(:interruption) }
  if murmurs.has(first) or is_hum(first) { return :say(:murmur) }
  :say(:stray(first))
}

// The plainest line that he understands as this move.
pub fn line_for(move: Move, life: Life) -> Text {
  match move {
    :murmur => "mm"
    :interruption => "wait"
    :subject(tale) => unicode.lower(life.tales[tale].word)
    :stray(word) => unicode.lower(word)
  }
}

// Such as "MM", "HMMM" or "MHM".
fn is_hum(word: Str) -> Bool { word.bytes.all(letter => letter is 'M' | 'H') }
