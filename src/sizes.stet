// Sizes as they're written on the command line. These take digits alone, where an Int takes a sign.
import ./cutouts { Length }

pub data Tenths { count: Length }

pub Tenths is Shown {
  fn text(self) -> Text { "{@count}" }
}

pub Tenths is FromText {
  misfit = "must be tenths of a millimetre, in digits alone, from 1 to 2147483647"

  fn read(text: Str) -> Tenths? { Tenths { count: try parse_length(text) } }
}

pub data TraySize { length: Length, width: Length }

pub TraySize is Shown {
  fn text(self) -> Text { "{@length}x{@width}" }
}

pub TraySize is FromText {
  misfit =
    "must be LENGTHxWIDTH, each in tenths of a millimetre, in digits alone, from 1 to 2147483647"

  fn read(text: Str) -> TraySize? {
    (length, width) = text.cut('x')
    TraySize { length: try parse_length(length), width: try parse_length(try width) }
  }
}

fn parse_length(text: Str) -> Length? { Length.of(try text.parse_digits(10)) }
