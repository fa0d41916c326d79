// Reads a line as a request.
import ./command { Command }
import ./kinematics { Bend }
import ./layout { Coordinate, Point, Rectangle, Side, max_coordinate }
import ./name { Name, max_name_size }
import ./plan { Goal, Route }
import ./zones { Kind, Zone }

pub type Request =
  | control(side: Side, is_strict: Bool)
  | status(Side)
  | parts
  | zones
  | command(Command)
  | wait(Duration)
  | resume
  | quit

pub type BadLine =
  | unknown_command
  | usage(Text)  // The command is known, and this is the form that it should have had.

const coordinates = "X and Y are whole millimeters from -{max_coordinate} to {max_coordinate}"
const names = "NAME is up to {max_name_size} letters, digits or underscores"

fn usage_of(command: Str) -> Text? {
  match command {
    "control" => "control left|right [strict]"
    "status" => "status left|right"
    "move" => "move X Y [cw|ccw], where {coordinates}"
    "line" => "line X Y, where {coordinates}"
    "wait" => "wait [MILLISECONDS]"
    "add" => "add NAME X Y, where {names}, and {coordinates}"
    "remove" => "remove NAME, where {names}"
    "zone" =>
      "zone NAME shared|keep_out X1 Y1 X2 Y2, where {names}, {coordinates}, X1 < X2 and Y1 < Y2"
    "unzone" => "unzone NAME, where {names}"
    "home" | "reset" | "cancel" | "pick" | "place" | "parts" | "zones" | "resume" | "quit" =>
      "{command}"
    else => none
  }
}

pub fn parse(line: [u8]) -> Request {
  text = line.utf8_lossy()
  words = text.words().list()
  usage = usage_of(words.first() else "") else fail BadLine.unknown_command
  parse_words(words) else fail BadLine.usage(usage)
}

fn parse_words(words: [Str]) -> Request? {
  match words {
    ["control", side] => :control(try Side.from_name(side), false)
    ["control", side, "strict"] => :control(try Side.from_name(side), true)
    ["status", side] => :status(try Side.from_name(side))
    ["move", x, y] => parse_move(x, y, :joints(none))
    ["move", x, y, bend] => parse_move(x, y, :joints(try Bend.from_name(bend)))
    ["line", x, y] => parse_move(x, y, :line)
    ["home"] => :command(:home)
    ["reset"] => :command(:reset)
    ["cancel"] => :command(:cancel)
    ["pick"] => :command(:pick)
    ["place"] => :command(:place)
    ["add", name, x, y] => :command(:add(try Name.of(name), try parse_point(x, y)))
    ["remove", name] => :command(:remove(try Name.of(name)))
    ["parts"] => :parts
    ["zone", name, kind, x1, y1, x2, y2] => {
      bounds = try Rectangle.between(try parse_point(x1, y1), try parse_point(x2, y2))
      :command(:zone(try Name.of(name), Zone { kind: try Kind.from_name(kind), bounds }))
    }
    ["unzone", name] => :command(:unzone(try Name.of(name)))
    ["zones"] => :zones
    ["wait"] => :wait(forever)
    ["wait", limit] => :wait(Duration.from_ms(try limit.parse_digits(10)))
    ["resume"] => :resume
    ["quit"] => :quit
    else => none
  }
}

fn parse_move(x: Str, y: Str, route: Route) -> Request? {
  :command(:move(Goal { target: try parse_point(x, y), route }))
}

fn parse_point(x: Str, y: Str) -> Point? {
  Point { x: try Coordinate.of(try x.to_int()), y: try Coordinate.of(try y.to_int()) }
}
