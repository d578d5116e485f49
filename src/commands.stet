// Takes the printer's commands out of its bytes. They're those of Epson's ESC/P.
import ./pictures

const backspace: u8 = 0x08
pub const form_feed: u8 = 0x0c
pub const escape: u8 = 0x1b
pub const delete: u8 = 0x7f
pub const reset = "\x1b@"

// The widest carriage is 13.6 inches, at 360 dots to the inch. A wider picture is line noise, and
// skipping its supposed data would swallow real pages.
const max_picture_columns = 4896
const max_tab_stops = 32

// How far the filter is into a command.
pub type Command =
  | outside
  | after_escape
  | after_two_escapes
  | skipping(left: Int)
  | form_length
  | tab_stops(seen: Int)
  | picture_density
  | extended
  | width_low(column_bytes: Int)
  | width_high(column_bytes: Int, low: Int)
  | in_picture(left: Int)

// `picture` has the data of the picture that's being skipped.
pub data Filter { command: Command = :outside, picture: List<u8> = [] }

// What a byte turns out to be.
pub type Meaning =
  | printing           // It's no part of a command.
  | skipped            // It's part of one.
  | reset              // It ends an ESC @.
  | rescued(List<u8>)  // It shows that these bytes, up to itself, weren't a picture's data.

pub fn Filter.next(edit self, byte: u8, page_labels: [List<Text>]) -> Meaning {
  if @command is :in_picture(_) { return @next_in_picture(byte, page_labels) }

  // A job may be abandoned right after an ESC, and the next one still begins with its reset.
  if @command is :after_two_escapes {
    @command = if byte == '@' { :after_escape } else { :outside }
  }

  if @command is :outside and byte != escape { return :printing }
  is_reset = @command is :after_escape and byte == '@'
  @command = after_byte(@command, byte)
  if is_reset { :reset } else { :skipped }
}

fn Filter.next_in_picture(edit self, byte: u8, page_labels: [List<Text>]) -> Meaning {
  @picture.push(byte)
  @command = after_byte(@command, byte)
  if pictures.is_printing(@picture, page_labels, is_last: @command is :outside) {
    return :rescued(pictures.printing_in(replace(edit self, Filter {}).picture))
  }

  if @command is :outside { @picture.clear() }
  :skipped
}

// Whether the byte is printable, or moves the head.
pub fn is_stroke(byte: u8) -> Bool {
  (byte >= ' ' and byte != delete) or byte is '\n' | '\r' | '\t' or byte == backspace
}

fn after_byte(command: Command, byte: u8) -> Command {
  match command {
    :outside | :after_two_escapes => :after_escape
    :after_escape => command_named(byte)
    :skipping(left) => skip(left - 1)
    :in_picture(left) => if left > 1 { :in_picture(left - 1) } else { :outside }
    :form_length => skip(if byte == 0 { 1 } else { 0 })  // A zero means that inches follow.
    :tab_stops(seen) => if byte == 0 or seen >= max_tab_stops {
      :outside
    } else {
      :tab_stops(seen + 1)
    }
    :picture_density => :width_low(if byte >= 32 { 3 } else { 1 })
    :extended => :width_low(1)  // A letter, and then data with its length, as in a picture.
    :width_low(column_bytes) => :width_high(column_bytes, Int(byte))
    :width_high(column_bytes, low) => {
      columns = low + 256 * Int(byte)
      if 1 <= columns <= max_picture_columns {
        :in_picture(columns * column_bytes)
      } else {
        :outside
      }
    }
  }
}

fn skip(bytes: Int) -> Command {
  if bytes > 0 { :skipping(bytes) } else { :outside }
}

fn command_named(letter: u8) -> Command {
  match letter {
    commands.escape => :after_two_escapes
    'C' => :form_length
    'B' | 'D' => :tab_stops(0)
    '*' => :picture_density
    'K' | 'L' | 'Y' | 'Z' => :width_low(1)
    '(' => :extended
    else => {
      if " !%+-/3AIJNQRSUWajklpqrstwx".has(letter) { return skip(1) }
      if `$\?cef`.has(letter) { skip(2) } else if letter == 'X' { skip(3) } else { :outside }
    }
  }
}
