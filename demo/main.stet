// Watches a firing over a crackling lead, and then times a clean lead and a noisy one. Last, two
// links send commands and readings both ways over the noisy lead.
import cli
import link { Outcome }
import ./exchange
import ./kiln
import ./trial { Report, Trial }

// Sends a simulated kiln's messages down a simulated serial lead.
data Options {
  messages: u32 = 5_000_000,  // how many to time on each lead
  commands: u32 = 100_000,    // how many each link sends
  noise: Percent = 5,         // the percentage of frames that the noisy lead damages
  seed: Int = 1,              // chooses the damage and the fragments
}

type Percent = Int where 0 <= it <= 100

Options is cli.Cli

const firing_seconds = 20 * 3600

fn main() -> u8 {
  options = cli.read<Options>("demo") catch e { return cli.report(e) }
  fault_chance = F64(options.noise) / 100.0

  Console.print("A firing, as it's heard with {options.noise}% of frames damaged")
  print_firing(Trial.new(fault_chance, options.seed))
  clean = time_trial("A clean lead", Trial.new(0.0, options.seed), options.messages)
  noisy = time_trial("A noisy lead", Trial.new(fault_chance, options.seed), options.messages)
  (at_controller, at_kiln) = exchange.run(options.commands, fault_chance, options.seed)
  print_link("The controller's link", at_controller)
  print_link("The kiln's link", at_kiln)

  frames_held = [clean, noisy].all(report => report.wrong == 0 and report.missed == 0)
  links_held = at_controller.ledger.breaches.is_empty() and at_kiln.ledger.breaches.is_empty()
  if frames_held and links_held { 0 } else { 1 }
}

// Prints each command that gets through, and the first reading of each hour.
fn print_firing(take trial: Trial) {
  var next_hour = 0
  _ = trial.run(firing_seconds, bytes => {
    match kiln.parse(bytes) else panic("only the kiln's messages pass the checksum") {
      :ramp(second, target, rate, name) => {
        Console.print("{clock(second)}  {name}: to {target} C at {rate} C an hour")
      }
      :reading(second, tenths, _) => if second / 3600 >= next_hour {
        next_hour = second / 3600 + 1
        degrees = "{tenths / 10}".pad_start(4)
        Console.print("{clock(second)}  {degrees} C {"#".repeat(1 + tenths / 250)}")
      }
    }
  })
}

fn clock(second: Int) -> Text {
  "  {(second / 3600).zero_pad(2)}:{(second / 60 % 60).zero_pad(2)}"
}

fn time_trial(title: Str, take trial: Trial, messages: u32) -> Report {
  start = Clock.monotonic()
  report = trial.run_unwatched(messages)
  elapsed = Clock.monotonic() - start

  counts = report.counts
  Console.print("\n{title}: {Int(messages).with_commas()} messages in {elapsed.ms()} ms")
  print_count(counts.delivered, "delivered")
  print_count(counts.malformed, "dropped as malformed")
  print_count(counts.too_long, "dropped as too long")
  print_count(counts.bad_checksum, "dropped for a bad checksum")
  print_count(report.wrong, "delivered wrong")
  print_count(report.missed, "missed, though intact after a delimiter")
  report
}

fn print_link(title: Str, report: exchange.Report) {
  ledger = report.ledger
  commands = ledger.commands_given.with_commas()
  readings = ledger.readings_given.with_commas()
  Console.print("\n{title}: {commands} commands and {readings} readings over the noisy lead")
  for outcome in Outcome.all {
    print_count(ledger.outcomes.count(each => each == outcome), outcome.name)
  }

  print_count(report.counts.resends, "resends")
  print_count(ledger.readings_handed, "readings got through")
  print_count(report.counts.repeats, "repeats received")
  print_count(report.counts.strays, "strays received")
  print_count(report.counts.dropped(), "frames dropped")
  print_count(ledger.breaches.size, "rules broken")
  for breach in ledger.breaches { Console.print("  BROKEN: {breach.title}") }
}

fn print_count(count: Int, label: Str) {
  Console.print("{count.with_commas().pad_start(13)} {label}")
}
