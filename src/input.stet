// Makes sense of a line that the player typed.
import unicode
import ./life { Life }
import ./talk { Move }

// A move comes with the word that he took it for, in capitals. The rules go by the move alone, and
// the word is only for printing.
pub type Command = say(move: Move, word: Text) | notes | help | quit

const murmur = Command.say(:murmur, "MM")
const interruption = Command.say(:interruption, "WAIT")

const murmurs: List<Text> = [
  "AH", "OH", "UH", "UM", "YES", "YEAH", "AYE", "OK", "OKAY", "GO", "I", "QUITE", "REALLY", "RIGHT",
  "WELL", "MURMUR",
]

// These interrupt him only as the first word. WAIT and STOP do so anywhere.
const interruptions: List<Text> = [
  "NO", "BUT", "SORRY", "EXCUSE", "HANG", "HOLD", "AHEM", "HEY", "OI", "INTERRUPT", "QUIT",
]

// He only catches one word of a sentence: the first subject in it, or else a WAIT or a STOP, or
// else its first word. A first word that asks for the notes or the help yields only to a subject.
pub fn understand(line: Str, life: Life) -> Command {
  claim if result is :say(:subject(tale), _) { 0 <= tale < life.tales.size }

  shouted = unicode.upper(line)
  words = unicode
    .split_where(shouted, c => not unicode.is_letter(c) and not c.is_digit())
    .filter(word => not word.is_empty())
  for word in words {
    if life.find(word) is some(subject) { return :say(:subject(subject), word) }
  }

  first = words.first() else return match line.trim() {
    "?" => :help
    else => if line.has('!') { interruption } else { murmur }
  }

  if first == "NOTES" or first == "FORM" { return :notes }
  if first == "HELP" { return :help }
  if first == "QUIT" and words.size == 1 { return :quit }  // "Quit rambling!" is meant for him.
  if words.any(word => word == "WAIT" or word == "STOP") { return interruption }
  if interruptions.has(first) { return interruption }
  if murmurs.has(first) or is_hum(first) { return murmur }
  :say(:stray, first)
}

// Such as "MM", "HMMM" or "MHM".
fn is_hum(word: Str) -> Bool { word.bytes.all(letter => letter is 'M' | 'H') }
