// The masterkey command, which drives the library on a system that's kept in a file.
import cli
import io
import json
import system
import ./allocator { Search, default_effort }
import ./explain { explain }
import ./key_system { KeySystem }
import ./keyway { Keyway, parse_bitting, parse_depths }
import ./places { PlacePath }
import ./refusals { Refusal }
import ./rekeying { Rekeying, rekey }
import ./report
import ./request_text { BadLine }
import ./requests { Request }
import ./storage { Change, Saved, Unconfirmed }

// A file is only written as a new system, or by a whole request or rename.
claim never uses files except [files.read, storage.create, apply, rename]

// Assigns key cuts across a master key system, so that no key opens a door that it shouldn't.
type Command =
  | new(file: cli.File, Hardware)  // start a system with no doors or keys
  // make all of a request's changes, or none
  | apply(file: cli.File, request: cli.FileOrDash, Applying)
  // rename a door or a group, with nothing to cut or pin
  | rename(file: cli.File, Names)
  | show(file: cli.File)                  // list every key and cylinder
  | opens(file: cli.File, bitting: Text)  // list the doors that a bitting opens

data Hardware {
  positions: Positions,  // how many cuts a key has
  depths: List<Text>,    // such as 0-9 or 1,3,5,7; give it once, or once for each position
  max_step: Size,        // how far apart neighboring cuts may be
  seed: Int?,            // for repeatable trials; leave it out for a real building
}
  where depths.size == 1 or depths.size == positions,
    "give --depths once, or once for each position"

type Positions = u8 where it >= 1

data Applying {
  dry_run: Bool,  // print the changes, but don't save them
  effort: Size = default_effort,  // how long to search before giving up
  tight: Bool,  // prefer cylinders that accept few depths, even if keys can't be retired alone
  // replace other keys too, if they let a cut key in or leave a replacement no bitting
  rekey: Bool,
}

data Names {
  from: Text,  // a door or a group, such as east/101 or east
  to: Text,    // the path that it's to have
}

Command is cli.Cli
Hardware is cli.Cli { depths as "--depths LIST" }
Applying is cli.Cli
Names is cli.Cli { from as "OLD", to as "NEW" }

type BadArgument { message: Text }
type Refused { reason: Text }

fn keyway_of(hardware: Hardware) -> Keyway {
  lists = hardware.depths.map(text => {
    parse_depths(text) else fail BadArgument {
      message: "{text} isn't a list of depths from 0 to 63, such as 0-9 or 1,3,5,7",
    }
  })

  depths = if lists.size == 1 { List.filled(hardware.positions, lists[0]) } else { lists }
  Keyway { depths, max_step: hardware.max_step }
}

fn apply(path: Path, request_path: Path?, options: Applying) -> Text {
  // A dry run saves nothing, and a real one has nothing to print until it has saved.
  claim never uses files except [files.read, storage.apply]
  claim if options.dry_run { storage.apply never called }
  claim if succeeds and not options.dry_run { storage.apply returned _ }

  contents = io.reader_or_stdin(request_path).read_all()
  text = contents.utf8() else fail BadArgument { message: "the request isn't UTF-8" }
  request = request_text.parse(text)
  change = if options.dry_run {
    carry_out(request, storage.load(path), options)
  } else {
    storage.apply(path, saved => carry_out(request, saved, options))
  }

  heading = if options.dry_run { "note: this is a dry run, and nothing was saved\n" } else { "" }
  heading + report.applied(change.before, change.after, request.replace)
}

fn carry_out(request: Request, saved: Saved, options: Applying) -> Change {
  search = Search { seed: saved.seed, effort: options.effort, is_tight: options.tight }
  after = (if options.rekey {
    rekey(saved.system, request, search)
  } else {
    Rekeying { system: requests.apply(saved.system, request, search) }
  }) catch refusal {
    fail Refused { reason: explain(refusal, request) }
  }

  Change { before: saved.system, after }
}

fn rename(path: Path, names: Names) -> Text {
  // It has nothing to print until it has saved.
  claim never uses files except [storage.rename]
  claim if succeeds { storage.rename returned _ }

  change = storage.rename(path, read_path(names.from), read_path(names.to)) catch Refusal(refusal) {
    fail Refused { reason: explain(refusal) }
  }

  report.renamed(change.before, change.after)
}

fn read_path(text: Str) -> PlacePath {
  PlacePath.of(text) else fail BadArgument { message: "{text} isn't a path, such as east/2/201" }
}

fn opened_doors(keys: KeySystem, text: Str) -> Text {
  positions = keys.keyway.positions()
  if parse_bitting(text) is some(bitting) and bitting.size == positions {
    return keys.doors_opened_by(bitting).map(door => "{door}\n").join("")
  }

  fail BadArgument { message: "{text} isn't a bitting with {positions.with_noun("cut", "cuts")}" }
}

fn Command.saves(self) -> Bool {
  match self {
    :new(_, _) | :rename(_, _) => true
    :apply(_, _, options) => not options.dry_run
    :show(_) | :opens(_, _) => false
  }
}

// Returns what to print. So no bitting is shown for cutting until it has been saved.
fn run(command: Command) -> Text {
  match command {
    :new(file, hardware) => {
      seed = hardware.seed else Random.below(Int.max_value())
      storage.create(file.path(), Saved { seed, system: KeySystem(keyway_of(hardware)) })
      ""
    }
    :apply(file, request, options) => apply(file.path(), request.path(), options)
    :rename(file, names) => rename(file.path(), names)
    :show(file) => report.whole(storage.load(file.path()).system)
    :opens(file, bitting) => opened_doors(storage.load(file.path()).system, bitting)
  }
}

fn complain(exit_code: u8, message: Str) -> u8 {
  io.print_error("masterkey: {message}")
  exit_code
}

fn main() -> u8 {
  // Anyone who can read a system's file can cut its top master.
  system.private_file_modes()
  command = cli.read<Command>("masterkey") catch e { return cli.report(e) }
  output = run(command) catch e {
    return match e {
      Refused(refused) => complain(1, "refused, and nothing has changed: {refused.reason}")
      BadLine(line) => complain(2, "line {line.number}: {line.problem}")
      BadArgument(argument) => complain(2, argument.message)
      json.Error(reason) => complain(2, "the system's file is damaged or unsafe: {reason}")
      io.Error(reason) => complain(2, "{reason}")
      Unconfirmed(save) => {
        complain(3, "the change may have been saved. Use show before you try again: {save.reason}")
      }
    }
  }

  io.write_stdout(output) catch e {
    if not command.saves() {
      return complain(3, "nothing was saved, and the output was lost: {e}")
    }

    return complain(3, "the work was done, but its output was lost. Use show to see it: {e}")
  }

  0
}
