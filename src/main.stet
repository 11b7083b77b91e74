// The command: it reads the files, asks the library for a quote, and prints it.
import cli
import io
import json { Json }
import system
import ./calendar { HotelTime, Stay }
import ./money { Amount }
import ./quote { Quote }
import ./rates { Name, RateSheet }
import ./report { report }
import ./reservation { Refusal, Reservation }

// Quotes a hotel booking, or a change to one. A stay is an arrival and a departure, as in
// 2027-03-10/2027-03-14.
data Options {
  at: HotelTime,    // when the guest asks, on the hotel's clock, as in 2027-03-01T18:00
  save: cli.File?,  // accept the quote, and write the reservation to this new file
  json: Bool,       // print the quote as JSON
  command: Command,
}

type Command =
  | book(stays: Stays, Book)      // make a reservation
  | change(stays: Stays, Change)  // replace all of a reservation's dates with these
  | cancel(Cancel)                // give up every night that hasn't passed
  | no_show(Cancel)               // the guest didn't come for the stay that began yesterday

type Stays = List<Stay> where it.size > 0

data Book {
  rates: cli.File,      // today's rate sheet
  rate: Name?,          // take the rate of this name, and not the cheapest
  deposit: Amount = 0,  // what the guest pays now
}

data Change {
  booking: cli.File,  // the reservation, as --save wrote it
  rates: cli.File,    // today's rate sheet
  rate: Name?,        // take the rate of this name for added and repriced nights
}

data Cancel {
  booking: cli.File,  // the reservation, as --save wrote it
}

Options is cli.Cli { at as "--at TIME", command as "COMMAND" }
Book is cli.Cli { rate as "--rate NAME", deposit as "--deposit AMOUNT" }
Change is cli.Cli { rate as "--rate NAME" }
Cancel is cli.Cli

data BadFile { message: Text }

fn load<T: Json + Owned>(file: cli.File) -> T fails BadFile {
  contents = io.read(file.path()) catch e { fail BadFile { message: "{e}" } }
  json.decode_strict<T>(contents) catch e { fail BadFile { message: "{file.path()}: {e}" } }
}

fn ask(command: Command, now: HotelTime) -> Quote {
  match command {
    :book(stays, given) =>
      quote.book(stays, given.deposit, load<RateSheet>(given.rates), now, given.rate)
    :change(stays, given) => {
      booking = load<Reservation>(given.booking)
      quote.change(booking, stays, load<RateSheet>(given.rates), now, given.rate)
    }
    :cancel(given) => quote.cancel(load<Reservation>(given.booking), now)
    :no_show(given) => quote.no_show(load<Reservation>(given.booking), now)
  }
}

fn complain(exit_code: u8, message: Str) -> u8 {
  io.report(exit_code, "stay: {system.unquoted_line(message)}")
}

fn main() -> u8 {
  options = cli.read<Options>("stay") catch e { return cli.report(e) }
  answer = ask(options.command, options.at) catch e {
    return match e {
      Refusal(refusal) => complain(1, "{refusal}")
      BadFile(bad) => complain(2, bad.message)
    }
  }

  // No file is ever replaced, so one clerk can't overwrite another's change. The save comes first,
  // so that a quote isn't printed as if it had been accepted when it wasn't.
  if options.save is some(file) {
    io.save_new(file.path(), "{json.pretty(json.encode(answer.reservation))}\n") catch e {
      return complain(3, "{e}")
    }
  }

  Console.print(if options.json { json.encode(answer) } else { report(answer).trim_end() })
  0
}
