// The command line, and the exit code for each failure.
import cli
import io
import system
import ./clerk
import ./daemon
import ./desk
import ./drill
import ./ledger
import ./listing
import ./recovery
import ./restore
import ./salvage
import ./totals

// Keeps the sales ledger of a fish auction. MARKET is the folder for the ledger and its socket.
type Command =
  | serve(market: cli.File)                  // run the daemon that writes the ledger
  | clerk(market: cli.File, desk: cli.File)  // enter sales and changes, saving each in DESK first
  | list(market: cli.File)                   // print the sales as they now stand, as CSV
  | history(market: cli.File)                // print every entry as CSV
  // print the totals for each of the buyers, or of the boats, as CSV
  | totals(market: cli.File, party: totals.Party, totals.Range)
  // make the ledger anew from BACKUP, and keep the old one
  | restore(market: cli.File, backup: cli.File)
  // kill a daemon during a made-up auction, and audit it
  | drill(new_folder: cli.File, DrillOptions)

data DrillOptions {
  sales: drill.Count = 2000,  // how many lots are sold
  clerks: drill.Count = 6,    // how many clerks enter them
  kills: u32 = 40,            // how often the daemon is killed
  seed: Int?,                 // repeats an earlier drill's lots, though not its timing
}

Command is cli.Cli
DrillOptions is cli.Cli

// These are beside 1 for any other failure, and 2 for a wrong command line.
const exit_in_use: u8 = 3
const exit_damaged: u8 = 4

fn report(code: u8, message: Str) -> u8 {
  io.report(code, "fishledger: {system.unquoted_line(message)}")
}

fn serve(market: Path) -> u8 {
  daemon.serve(market) catch failure {
    return match failure {
      ledger.InUse(_) => report(exit_in_use, "another daemon holds the lock on this ledger")
      recovery.Damage(damage) => report(exit_damaged, damage.explain())
      ledger.Disturbed(_) => {
        report(exit_damaged, "the ledger was removed, replaced or resized while the daemon ran")
      }
      daemon.CannotListen(_) => report(1, "can't listen on the socket")
      io.Error(e) => report(1, "{e}")
    }
  }

  0
}

fn run_clerk(market: Path, folder: Path) -> u8 {
  if Terminal.is_terminal(:input) {
    Log.line("Enter each sale as: boat, species, weight, buyer, price")
    Log.line("To change entry N: void N, or correct N, boat, species, weight, buyer, price")
  }

  all_confirmed = clerk.run(market, folder) catch failure {
    return match failure {
      desk.InUse(_) => report(exit_in_use, "another clerk is using this desk")
      clerk.CannotSave(e) => {
        advice = "Start again, and only re-enter it if it isn't shown as waiting."
        report(1, "couldn't save the last entry: {e.cause}. {advice}")
      }
      clerk.Stopped(_) => report(1, "stopped before every entry was answered")
      io.Error(e) => report(1, "{e}")
    }
  }

  if all_confirmed { 0 } else { 1 }
}

fn print_books(print: fn() fails recovery.Damage | io.Error) -> u8 {
  print() catch failure {
    return match failure {
      recovery.Damage(damage) => report(exit_damaged, damage.explain())
      io.Error(e) => report(1, "{e}")
    }
  }

  0
}

fn restore_ledger(market: Path, backup: Path) -> u8 {
  advice = "Nothing was changed. Use a later backup, or see \"Backups\" in README.md."
  restored = restore.run(market, backup) catch failure {
    return match failure {
      ledger.InUse(_) => report(exit_in_use, "a daemon or another restore holds this ledger")
      recovery.Damage(damage) => report(exit_damaged, damage.describe("backup"))
      restore.OwnLedger(_) => report(1, "the backup is the market's own ledger")
      restore.LinkToKeptCopy(_) => report(1, "the ledger is a link to an earlier kept copy")
      salvage.WouldLose(entry) => {
        problem = "the backup lacks the ledger's entry #{entry.number}"
        report(1, "{problem}, which a clerk may have seen confirmed. {advice}")
      }
      salvage.LongerWithoutMark(_) => {
        problem = "the ledger's mark can't be read, and it's longer than the restored one would be"
        report(1, "{problem}, so it may have confirmed later entries. {advice}")
      }
      io.Error(e) => report(1, "{e}")
    }
  }

  var summary = "entries restored: {restored.entry_count}\n"
  if restored.kept_copy is some(path) { summary.add("the old ledger is kept in {path}\n") }
  io.write_stdout(summary) catch e { return report(1, "restored, but couldn't print that: {e}") }
  0
}

fn run_drill(folder: Path, options: DrillOptions) -> u8 {
  DrillOptions { sales, clerks, kills, seed } = options
  plan = drill.Plan { sales, clerks, kills, seed: seed else Random.below(1_000_000) }
  books_balance = drill.run(folder, plan) catch failure {
    return match failure {
      drill.Broken(broken) => report(1, "the drill failed: {broken.reason}")
      recovery.Damage(damage) => report(exit_damaged, damage.explain())
      io.Error(e) => report(1, "{e}")
    }
  }

  if books_balance { 0 } else { 1 }
}

fn main() -> u8 {
  command = cli.read<Command>("fishledger") catch e { return cli.report(e) }
  match command {
    :serve(market) => serve(market.path())
    :clerk(market, folder) => run_clerk(market.path(), folder.path())
    :list(market) => print_books(() => listing.print_sales(market.path()))
    :history(market) => print_books(() => listing.print_history(market.path()))
    :totals(market, party, range) => {
      print_books(() => listing.print_totals(market.path(), party, range))
    }
    :restore(market, backup) => restore_ledger(market.path(), backup.path())
    :drill(folder, options) => run_drill(folder.path(), options)
  }
}
