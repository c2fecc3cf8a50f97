// The command line, and the exit code for each failure.
import cli
import io
import system
import ./daemon
import ./ledger
import ./listing
import ./recovery

// Keeps the sales ledger of a fish auction. MARKET is the folder for the ledger and its socket.
type Command =
  | serve(market: cli.File)  // run the daemon that writes the ledger
  | list(market: cli.File)   // print the confirmed sales as CSV

Command is cli.Cli

// These are beside 1 for any other failure, and 2 for a wrong command line.
const exit_in_use: u8 = 3
const exit_damaged: u8 = 4

fn report(code: u8, message: Str) -> u8 {
  io.report(code, "fishledger: {system.unquoted_line(message)}")
}

fn serve(market: Path) -> u8 {
  daemon.serve(market) catch failure {
    return match failure {
      ledger.InUse(_) => report(exit_in_use, "another daemon holds the lock on this ledger")
      recovery.Damage(damage) => report(exit_damaged, damage.explain())
      ledger.Disturbed(_) => {
        report(exit_damaged, "the ledger was removed, replaced or resized while the daemon ran")
      }
      daemon.CannotListen(_) => report(1, "can't listen on the socket")
      io.Error(e) => report(1, "{e}")
    }
  }

  0
}

fn list(market: Path) -> u8 {
  listing.print(market) catch failure {
    return match failure {
      recovery.Damage(damage) => report(exit_damaged, damage.explain())
      io.Error(e) => report(1, "{e}")
    }
  }

  0
}

fn main() -> u8 {
  command = cli.read<Command>("fishledger") catch e { return cli.report(e) }
  match command {
    :serve(market) => serve(market.path())
    :list(market) => list(market.path())
  }
}
