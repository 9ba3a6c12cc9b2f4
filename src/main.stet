// The command line. Only this module reads or prints.

import big { Nat }
import cli
import decimal
import io
import scan
import ./budget { TooLarge }
import ./condition { Pick }
import ./diagram { Diagram }
import ./fraction
import ./heaviest
import ./models
import ./parser
import ./prune
import ./report
import ./sampling { DrawCount, Sample }
import ./shares { Places }
import ./tally { Tally }
import ./tree { Mistake, Tree }

// Counts, lists, samples and prunes the models of an earthquake logic tree. FILE may be - for
// standard input.
type Command =
  | check(file: cli.FileOrDash)                     // check a tree's weights and conditions
  | count(file: cli.FileOrDash)                     // count the complete models
  | show(file: cli.FileOrDash, number: Text)        // print one model, by its number from 1
  | list(file: cli.FileOrDash, Listing)             // print the models in order
  | top(file: cli.FileOrDash, Ranking)              // print the heaviest models
  | sample(file: cli.FileOrDash, Drawing)           // print a balanced sample of the models
  | prune(file: cli.FileOrDash, alternative: Text)  // print the tree without CHOICE=ALTERNATIVE

data Listing {
  from: Text = "1",  // the number of the first model to print
  limit: Limit?,     // print at most this many
}

data Ranking {
  limit: Limit = 10,  // how many to print
}

data Drawing {
  size: DrawCount,  // how many draws to make
  seed: u32 = 1,    // the same seed gives the same sample
  places: Places?,  // round the shares to D decimal places, from 1 to 12, with N at most 10^D
  tally: Bool,      // print each alternative's weight and draws instead
}

type Limit = Int where it >= 1, "has to be 1 or more"

Command is cli.Cli
Listing is cli.Cli { from as "--from NUMBER", limit as "-n --limit N" }
Ranking is cli.Cli { limit as "-n --limit N" }

Drawing is cli.Cli {
  size as "-n N", seed as "--seed SEED", places as "--places D"
}

fn Command.file(self) -> cli.FileOrDash {
  match self {
    :check(file)
      | :count(file)
      | :show(file, _)
      | :list(file, _)
      | :top(file, _)
      | :sample(file, _)
      | :prune(file, _) => file
  }
}

// Returns why the options can't go together, if they can't.
fn Drawing.conflict(self) -> Text? {
  places = try @places
  if @tally { return "--places can't go with --tally, which has no shares" }
  needed = shares.places_needed(@size)
  if places >= needed { return none }
  "-n {@size} needs at least {needed} places, so that no share is rounded to zero"
}

// The tree is sound, but it doesn't have what the command line asks for.
type BadRequest { message: Text }

// A model's number may have any number of digits.
fn find_model(diagram: Diagram, number: Str) -> models.Model {
  if fraction.parse_whole(number) is some(whole)
      and models.numbered(diagram, whole) is some(model) {
    return model
  }

  fail BadRequest { message: "there's no model {number}: the numbers are 1 to {diagram.count()}" }
}

// Prints each model as it's found, since there may be too many to hold.
fn list_models(diagram: Diagram, listing: Listing, print: fn([u8]) fails io.Error) {
  var model = find_model(diagram, listing.from), printed = 0
  print(report.table_heading)
  loop {
    print(report.table_row(model))
    printed += 1
    if listing.limit == printed { return }
    model = models.numbered(diagram, model.number.add(Nat.from_u64(1))) else return
  }
}

// All that may be refused is done before anything is printed.
fn print_sample(diagram: Diagram, drawing: Drawing, print: fn([u8]) fails io.Error) {
  sample = Sample(diagram, drawing.size, drawing.seed)
  if drawing.tally {
    tally = Tally(sample)
    print(report.tally_heading)
    tally.each_row(row => print(report.tally_row(row)))
  } else {
    rows = sample.drawn()
    print(report.sample_heading)
    if drawing.places is some(places) {
      for at, units in shares.rounded(rows, places) {
        share = decimal.text(units, places)
        print(report.sample_row(sample.model(rows[at]), rows[at].times, share))
      }
    } else {
      for drawn in rows {
        share = report.exact_share(drawn.times, sample.size)
        print(report.sample_row(sample.model(drawn), drawn.times, share))
      }
    }
  }
}

fn pruned(tree: Tree, take diagram: Diagram, argument: Str) -> Tree {
  (choice, some(alternative)) = argument.cut('=')
    else fail BadRequest { message: "name what to remove as CHOICE=ALTERNATIVE" }

  removed = Pick { choice: choice.trim(), alternative: alternative.trim() }.in_full("")
  prune.prune(tree, diagram, removed) catch refusal {
    reason = match refusal {
      :no_such_choice => "no choice has the full name {removed.choice}"
      :no_such_alternative => "{removed.choice} has no such alternative"
      :only_alternative => "that would leave {removed.choice} with no alternative"
      :unreadable(why) => "in the tree that's left, {why}"
    }

    fail BadRequest { message: "can't remove {removed}: {reason}" }
  }
}

fn run(command: Command, text: Str, print: fn([u8]) fails io.Error) {
  tree = parser.parse(text)
  diagram = Diagram(tree)
  match command {
    :check(_) => print("ok\n")
    :count(_) => print("{diagram.count()}\n")
    :show(_, number) => print(report.details(find_model(diagram, number), diagram.count()))
    :list(_, listing) => list_models(diagram, listing, print)
    :top(_, ranking) => {
      print(report.table_heading)
      heaviest.each_heaviest(diagram, ranking.limit, model => print(report.table_row(model)))
    }
    :sample(_, drawing) => print_sample(diagram, drawing, print)
    :prune(_, alternative) => print(pruned(tree, diagram, alternative).notation())
  }
}

// The scanner ends a comment, and counts a line, only at a line feed.
fn with_line_feeds(take text: Text) -> Text {
  for line_end in ["\r\n", "\r", "\u{2028}", "\u{2029}"] { text = text.replace(line_end, "\n") }
  text
}

fn main() -> u8 {
  command = cli.read<Command>("logictree") catch e { return cli.report(e) }
  if command is :sample(_, drawing) and drawing.conflict() is some(reason) {
    return complain(2, "logictree: {reason}")
  }

  file = command.file()
  bytes = io.reader_or_stdin(file.path()).read_all() catch e {
    return complain(2, "logictree: {e.unquoted()}")
  }

  source = if file.file() is none { "<stdin>" } else { file.text() }
  contents = bytes.utf8() else return complain(1, "{source}: this isn't UTF-8 text")
  text = with_line_feeds(contents.trim_prefix("\u{feff}"))
  io.with_stdout(print => run(command, text, print)) catch e {
    return match e {
      Mistake(mistake) => {
        position = scan.position(text, mistake.offset)
        complain(1, "{source}:{position.line}:{position.column}: {mistake.message}")
      }
      BadRequest(request) => complain(2, "logictree: {request.message}")
      TooLarge(request) => complain(2, "logictree: {request.message}")
      io.Error(cause) => complain(101, "logictree: output was lost: {cause.reason}")
    }
  }

  0
}

fn complain(exit_code: u8, message: Str) -> u8 {
  io.print_error(message)
  exit_code
}
