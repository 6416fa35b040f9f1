// Strips comments from a bibliography. Inside a field's value a percent sign is data, as in a URL.
import ./tex

// Removes what each comment outside a value says, and keeps its percent sign and its line.
pub fn strip_comments(text: [u8]) -> List<u8> {
  var stripped = List<u8>(), reader = Reader {}, at = 0
  while text.get(at) is some(byte) {
    stripped.push(byte)
    at += 1
    if byte == '%' and not reader.is_in_value() {
      at = tex.line_end(text, at)
    } else {
      reader.pass(byte)
    }
  }

  stripped
}

// An entry is written @type{…} or @type(…), and its values are in braces or quotes.
type Place = between_entries | in_type | in_entry(closer: u8)
type Reader { place: Place = :between_entries, open_braces: Size = 0, is_quoted: Bool = false }

fn Reader.is_in_value(self) -> Bool { @open_braces > 0 or @is_quoted }

fn Reader.pass(edit self, byte: u8) {
  match @place {
    :between_entries => if byte == '@' { @place = :in_type }
    :in_type => match byte {
      '{' => @place = :in_entry('}')
      '(' => @place = :in_entry(')')
      else => if not byte.is_letter() and not byte.is_space() { @place = :between_entries }
    }
    :in_entry(closer) => if byte == '{' {
      @open_braces += 1
    } else if @open_braces > 0 {
      if byte == '}' { @open_braces -= 1 }
    } else if byte == '"' {
      @is_quoted = not @is_quoted
    } else if byte == closer and not @is_quoted {
      @place = :between_entries
    }
  }
}
