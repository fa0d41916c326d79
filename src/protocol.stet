// Reads a line as a request.
import ./layout { Side }

pub type Request = control(Side) | status(Side) | quit

pub type BadLine =
  | unknown_command
  | usage(Text)  // The command is known, and this is the form that it should have had.

table usage_of(command: Str) -> Str? {
  "control" => "control left|right"
  "status"  => "status left|right"
  "quit"    => "quit"
  else      => none
}

pub fn parse(line: [u8]) -> Request {
  words = (line.utf8() else fail BadLine.unknown_command).words().list()
  usage = usage_of(words.first() else "") else fail BadLine.unknown_command
  parse_words(words) else fail BadLine.usage(usage)
}

fn parse_words(words: [Str]) -> Request? {
  match words {
    ["control", side] => :control(try Side.from_name(side))
    ["status", side] => :status(try Side.from_name(side))
    ["quit"] => :quit
    else => none
  }
}
