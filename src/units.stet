// The values that requests and rules share. Their limits keep every total and amount within an Int.
import unicode

pub const max_quantity = 999_999_999

// A number of parts, either in one delivery or since the agreement began.
pub type Quantity = Int where 0 <= it <= max_quantity
pub type PositiveQuantity = Quantity where it >= 1

pub type Money = Decimal(2)
pub type Price = Money where 0 <= it <= 10_000_000

// The length of a period that begins on the day a schedule is issued.
pub type Days = Int where 0 <= it <= 730

// A name or a number from a document. Some have to be unique, so a stray space is refused.
pub type Label = Text
  where 1 <= it.char_count() <= 100 and it == unicode.trim_where(it, is_unseen),
    "must have 1 to 100 characters, with no space at either end"

// Pasting from a document often brings along a no-break or a zero-width space, and a barcode
// scanner may add a control character.
fn is_unseen(char: Char) -> Bool {
  char.is_space()
    or unicode.is_default_ignorable(char)
    or unicode.category(char) is :control | :format
}
