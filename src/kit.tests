// All that a kit gives, which is its parts or why it's refused.
fn outcome(text: Str) -> Text {
  parts = parse(text) catch e { return "{e}" }
  "{parts}"
}

const line_break = "a cell has a line break in it, but a row has to be one line"

const point = "has a decimal point, but a size is a whole number of tenths of a millimetre"

const point_in_quantity =
  "quantity: has a decimal point, but a quantity is a whole number of pieces"

// Spaces, and marks that draw nothing. Each of these leaves a gap on the sheet, or no trace.
const unseen: Str =
  " \u{a0}\u{3000}\u{ad}\u{61c}\u{200b}\u{200d}\u{200e}\u{2060}\u{3164}\u{fe0f}\u{feff}"

fn unseen_text(picks: [u8]) -> Text {
  chars = unseen.char_list()
  picks.map(pick => "{chars[Int(pick) % chars.size]}").join("")
}

// Rows

test "each row is a part, even if it repeats another" {
  wrench = Part { name: "wrench, 10 mm", shape: :rectangle(1400, 220) }
  row = "\"wrench, 10 mm\",1400,220\n"
  expect parse("name,length,width\n{row}\n{row}") == [wrench, wrench]
}

test "a kit may have no parts" { expect parse("name,length,width\n").is_empty() }

test "every part that's written is read back, in order" (sizes: List<(Length, Length)>) {
  var text = "name,length,width\n", parts = List<Part>()
  for index, (length, width) in sizes {
    text.add("part {index},{length},{width}\n")
    parts.push(Part { name: "part {index}", shape: :rectangle(length, width) })
  }

  expect parse(text) == parts
}

fn after_good_row(row: Str) -> Text { outcome("name,length,width\nbit,250,20\n{row}") }

test after_good_row {
  "saw,0,20"          => "length: must be 1 to 2147483647, on line 3"
  "saw,20,-1"         => "width: must be 1 to 2147483647, on line 3"
  "saw,2147483648,20" => "length: must be 1 to 2147483647, on line 3"
  "saw,ten,20"        => "length: must be a whole number, on line 3"
  "saw,20,2147483648" => "width: must be 1 to 2147483647, on line 3"
  "saw,20,oval"       => "width: must be a whole number, or round, on line 3"
  "saw,20,round 20"   => "width: must be a whole number, or round, on line 3"
  "saw,20,"           => "width: must be a whole number, or round, on line 3"
  "saw,round,20"      => "length: must be a whole number, on line 3"
  "saw,round,round"   => "length: must be a whole number, on line 3"
  "saw,,round"        => "length: is empty, but must be a whole number, on line 3"
  "saw,0,round"       => "length: must be 1 to 2147483647, on line 3"
  "saw,26.0,round"    => "length: {point}, on line 3"
  "saw,10.5,20"       => "length: {point}, on line 3"
  " ,10,20"           => "name: can't be blank, on line 3"
  "\u{200b},10,20"    => "name: can't be blank, on line 3"
  "saw,10"            => "a row has a different number of cells than the header, on line 3"
}

test "of several mistakes, a line break is reported first, then a point, and then any other" {
  header = "name,length,width,note{each("", ",Name")}"
  note = if header.ends_with("Name") { "spare,bit" } else { "spare" }
  with_point = "{header}\nbit,0,20,{note}\nsaw,10.5,20,{note}\n"
  expect outcome("{with_point}\"file\nhandle\",9,9,{note}\n") == "{line_break}, on line 4"
  expect outcome(with_point) == "length: {point}, on line 3"
}

// Line breaks

test "a line break in any cell is refused, on the line where that cell starts" {
  lines = ["", "name,length,width,note", "bit,250,20,spare", "", ",,,", "saw,4200,1300,"]
  at = each(1, 2, 4, 5)
  column = each(0..4)
  ending = each("\n", "\r\n")
  inside = each("\n", "\r", "\r\n")

  var edited = lines.map(line => "{line}"), cells = lines[at].split(',').map(cell => "{cell}")
  cells[column] = each("\"{inside}{cells[column]}\"", "\"{cells[column]}{inside}\"")
  edited[at] = cells.join(",")
  expect outcome(edited.join(ending)) == "{line_break}, on line {at + 1}"
}

test "a ditto mark is refused on its own line, whichever quote comes next" {
  next = each("saw,9,9,\"", "saw,9,\",", "\"saw, fine\",9,9,", "saw 5\" long,9,9,")
  expect outcome("name,length,width,note\nbit,250,20,\"\nfile,9,9,\n{next}\n")
    == "{line_break}, on line 2"
}

// Names

test "a name is accepted just if some of it can be seen" (before: List<u8>, after: List<u8>) {
  seen = each("", "a", "7", "-", "é", "鋸", "🔧")
  name = unseen_text(before) + seen + unseen_text(after)
  text = "name,length,width\n{name},250,20\n"
  if seen.is_empty() {
    expect parse(text) fails csv.RecordError { .. }
  } else {
    expect parse(text).map(part => part.name) == [name.trim()]
  }
}

// Sizes

test "a size is read as it's written, or refused if it has a point" (size: Length, other: Length) {
  (column, across) = each(("length", "width"), ("width", "length"))
  header = "note,{across},name, {column}\t\n"
  (length, width) = if column == "length" { (size, other) } else { (other, size) }
  expect parse("{header}rev 2.0,{other},bit 5.5,{size}\n")
    == [Part { name: "bit 5.5", shape: :rectangle(length, width) }]

  written = each("{size}.0", "{size}.000", "{size}.", " {size}.5 ", "\"{size}.0\"", ".{size}")
  expect outcome("{header}\nrev 2.0,{other},bit 5.5,{written}\n") == "{column}: {point}, on line 3"
}

test "round matches whatever its capitals and padding" (diameter: Length, capitals: [Bool; 5]) {
  var word = ""
  for at, letter in "round".char_list() {
    word.add(if capitals[at] { "{letter}".upper_ascii() } else { "{letter}" })
  }

  written = each("{word}", " \t{word}\t ", "\"{word}\"", "\" {word}\t\"")
  socket = Part { name: "socket", shape: :circle(diameter) }
  expect parse("name,length,width,quantity\nsocket,{diameter},{written},2\n") == [socket, socket]
}

// The shape that a row with these two cells gives, unless it's refused.
fn shape_of(length: Str, width: Str) -> Shape? {
  parts = parse("name,length,width\nbit,{length},{width}\n") catch _ { return none }
  parts[0].shape
}

// A width has a reader of its own, which mustn't take more numbers than a length's, or fewer.
test "any other width is read just as a length is" (size: Length) {
  set_time_limit(120s)
  marks = ["", "0", "+", "-", " ", "\t", "\x0c", "\u{a0}", "\"", "_", "e0", "0x", "9999999999"]
  cell = "{each(marks)}{size}{each(marks)}"
  expect shape_of("7", cell)?.box_size().1 == shape_of(cell, "7")?.box_size().0
}

// Quantities

type Pieces = Int where 1 <= it <= 1000
data Line { length: Length, width: Length, quantity: Pieces?, is_after_blank_row: Bool }
type Lines = List<Line> where it.size <= 8

test "each line gives its quantity of parts, in order and at its size" (lines: Lines) {
  position = each(0..=4)
  var headings: List<Text> = ["name", "length", "qty", "width"], parts = List<Part>()
  headings.insert(position, "quantity")
  var text = headings.join(",")
  for index, line in lines {
    name = "part {index}"
    var cells: List<Text> = [name, "{line.length}", "7", "{line.width}"]
    cells.insert(position, if line.quantity is some(quantity) { "{quantity}" } else { "" })
    if line.is_after_blank_row { text.add("\n,,,,") }
    text.add("\n{cells.join(",")}")
    for _ in 0..(line.quantity else 1) {
      parts.push(Part { name, shape: :rectangle(line.length, line.width) })
    }
  }

  expect parse(text) == parts
}

fn with_quantity(cell: Str) -> Text { outcome("name,length,width,quantity\nbit,250,20,{cell}\n") }

fn bits(count: Size) -> Text {
  "{List.filled(count, Part { name: "bit", shape: :rectangle(250, 20) })}"
}

test with_quantity {
  ""          => bits(1)
  " \t"       => bits(1)
  "1"         => bits(1)
  " 3 "       => bits(3)
  "1000"      => bits(1000)
  "0"         => "quantity: must be 1 to 1000, on line 2"
  "-1"        => "quantity: must be 1 to 1000, on line 2"
  "1001"      => "quantity: must be 1 to 1000, on line 2"
  "two"       => "quantity: must be a whole number, on line 2"
  "\"1,000\"" => "quantity: must be a whole number, on line 2"
  "2.0"       => "{point_in_quantity}, on line 2"
  "1.000"     => "{point_in_quantity}, on line 2"
  "\"\n\""    => "{line_break}, on line 2"
}

test "a row that has only a quantity isn't skipped as blank" {
  expect outcome("name,length,width,quantity\n,,,4\n") == "name: can't be blank, on line 2"
}

// Headings

test "a kit needs its header" {
  expect parse(each("", "bit,250,20\n")) fails csv.RecordError { .. }
}

test "a spreadsheet's columns are found by name" {
  expect parse("\u{feff}width, note, name, length\r\n20, spare, bit, 250\r\n,,,\r\n")
    == [Part { name: "bit", shape: :rectangle(250, 20) }]
}

test "a heading's capitals change neither the parts nor a refusal" (capitals: [Bool; 26]) {
  var header = ""
  for at, letter in "name,length,width,quantity".char_list() {
    header.add(if capitals[at] { "{letter}".upper_ascii() } else { "{letter}" })
  }

  top = each("\n\n{header}", "\u{feff}\r\n\r\n {header}\t")
  bit = Part { name: "Bit", shape: :rectangle(250, 20) }
  expect parse("{top}\nBit,250,20,2\n") == [bit, bit]
  expect outcome("{top}\nBit,250.0,20,2\n") == "length: {point}, on line 4"
  expect outcome("{top}\nBit,250,20.0,2\n") == "width: {point}, on line 4"
  expect outcome("{top}\nBit,250,20,2.0\n") == "{point_in_quantity}, on line 4"
  expect outcome("{top}\nBit,250,20,0\n") == "quantity: must be 1 to 1000, on line 4"
}

test "a kit that has one of the four headings twice is refused, even if it has no parts" {
  again = each("NAME", "Length", " width", "quantity", "\"Quantity\"")
  expect outcome("\nname,length,width,quantity,{again}\n{each("", "bit,250,20,1,1\n")}")
    == "two columns have the same name, on line 2"
}

test "ignored headings may differ by their capitals alone" {
  expect parse("Name,Note,note,length,width\nbit,a,b,250,20\n")
    == [Part { name: "bit", shape: :rectangle(250, 20) }]
}

test "a kit is read as if its headings were just what can be seen" (marks: List<(u8, u8)>) {
  (header, row) = each(
    ("quantity,name,length,width", "3,bit,250,20"),
    ("name,length,width,Quantity", "bit,250,20,1.000"),
    ("length,width,name", "25.0,20,bit"),
    ("length,width,name", "250,2.0,bit"),
    ("name,length,width,qty,Quantity (pcs)", "bit,250,20,3,2.5"),
    ("name,length,width,quantity,Quantity", "bit,250,20,1,3"),
    ("name,length,width,Name", "bit,250,20,saw"),
  )

  var written = header.char_list()
  for (at, pick) in marks {
    written.insert(Int(at) % (written.size + 1), unseen_text([pick]).char_list()[0])
  }

  top = each("", "\u{feff}")
  expect outcome("{top}{Text.from_chars(written)}\n{row}\n") == outcome("{header}\n{row}\n")
}

// A character is left out of a heading just if it's blank as a name.
fn expect_same_in_name_and_heading(c: Char) {
  if c is '"' | '\n' | '\r' { return }  // These have their own tests.
  is_blank = outcome("name,length,width\n\"{c}\",250,20\n") == "name: can't be blank, on line 2"
  expect parse("name,length,width,\"quan{c}tity\"\nbit,250,20,3\n").size
    == if is_blank { 3 } else { 1 }
}

test "a heading leaves out each character that a name counts as blank" {
  for code in 0..0x11_0000 {
    if Char.of(u32(code)) is some(c) and not is_visible(c) { expect_same_in_name_and_heading(c) }
  }
}

test "a heading keeps any character that is seen" (c: Char) { expect_same_in_name_and_heading(c) }
