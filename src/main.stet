// dam-keeper [--seed N]
//
// Reads the player's lines and prints the keeper's. This is the only module that uses ports.
import cli
import io
import unix { Terminal }
import ./input
import ./life
import ./screen
import ./visit { Visit }

// A fresh seed is below this, so that it's easy to type again.
const fresh_seeds = 100_000

// Steer a lonely dam keeper's monologue with an occasional word.
data Options {
  seed: Int?,  // visit keeper N, who always has the same life
}

Options is cli.Cli { seed as "--seed N" }

fn play(seed: Int) {
  var visit = Visit.new(life.generate(seed))
  io.write_stdout(screen.arrival(visit, seed))
  opening = visit.play(:murmur)
  io.write_stdout(screen.exchange(visit, opening))

  var reader = io.stdin()
  while reader.read_line() is some(line) {
    match input.understand(line.utf8_lossy(), visit.talk.life) {
      :quit => break
      :notes => io.write_stdout("\n{screen.notes(visit)}")
      :help => io.write_stdout("\n{screen.help}")
      :say(move) => {
        if not Terminal.is_terminal(:input) { io.write_stdout(screen.echo(visit.talk, move)) }
        exchange = visit.play(move)
        io.write_stdout("\n{screen.exchange(visit, exchange)}")
        if visit.is_over() { return }
      }
    }
  }

  io.write_stdout("\n{screen.walking_out()}")
}

fn main() -> u8 {
  options = cli.read<Options>("dam-keeper") catch e { return cli.report(e) }
  play(options.seed else Random.below(fresh_seeds)) catch e {
    return io.report(1, "dam-keeper: {e}")
  }

  0
}
