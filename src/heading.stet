// What a heading in the kitchen file looks like, as in "batch stock: have 9 l, makes 6 l". This
// only cuts it into its pieces, and kitchen_file.stet reads the amounts.
import unicode

pub table Kind | has_recipe: Bool | example: Str {
  ingredient   | false            | "ingredient butter: have 2 kg, costs 2.40 per 250 g"
  batch        | true             | "batch stock: have 9 l, makes 6 l"
  part         | true             | "part pan sauce"
  dish         | true             | "dish Onion soup: price 9.00"
}

// Any text can be cut this way. What it lacks is empty.
pub data Heading { first_word: Str, name: Str, details: Str }

pub type Fields =
  | ingredient(have: Str, price: Str, pack: Str)
  | batch(have: Str, makes: Str, takes: Str?)
  | part
  | dish(price: Str)

pub fn Heading.of(text: Str) -> Heading {
  (title, details) = text.cut(':')
  (first_word, name) = title.trim().cut(' ')
  Heading { first_word, name: (name else "").trim(), details: details else "" }
}

pub fn Heading.kind(self) -> Kind? { Kind.from_name(@first_word) }

pub fn Heading.is_closing_time(self) -> Bool { @first_word == "closes" and @name == "" }

pub fn Heading.has_cooking_time(self) -> Bool { cut_cooking_time(@details).1 is not none }

// It's none unless the heading has a kind, a name and the details for that kind.
pub fn Heading.fields(self) -> Fields? {
  if @name == "" { return none }
  match try @kind() {
    :ingredient => {
      (have, costs) = try two_fields(@details, "have", "costs")
      (price, pack) = costs.cut_text(" per ")
      :ingredient(have, price, try pack)
    }
    :batch => {
      (have, rest) = try two_fields(@details, "have", "makes")
      (makes, takes) = cut_cooking_time(rest)
      :batch(have, makes, takes)
    }
    :part => if @details.is_blank() { :part } else { none }
    :dish => :dish(try field(@details, "price"))
  }
}

fn field(text: Str, label: Str) -> Str? { text.trim().strip_prefix(label) }

fn two_fields(text: Str, first_label: Str, second_label: Str) -> (Str, Str)? {
  (first, second) = text.cut(',')
  (try field(first, first_label), try field(try second, second_label))
}

// Splits off a last field such as ", takes 45 min", if there is one.
fn cut_cooking_time(text: Str) -> (Str, Str?) {
  (before, some(last)) = text.cut_last(',') else return (text, none)
  takes = field(last, "takes") else return (text, none)
  (before, takes)
}

// Whether a comment, as it's written, seems to be the heading of a recipe.
pub fn is_commented_heading(comment: Str) -> Bool {
  // With this beginning, even a heading that's only half written counts.
  (first_word, _) = comment.trim_chars("#").trim_prefix(" ").cut(' ')
  if comment.starts_with("#") and Kind.from_name(first_word)?.has_recipe == true { return true }

  var is_in_word = false
  for (at, char) in unicode.char_indices(comment) {
    is_letter = unicode.is_letter(char)
    begins_word = is_letter and not is_in_word
    if begins_word and Heading.of(comment[at..]).is_more_than_a_note() { return true }
    is_in_word = is_letter
  }

  false
}

fn Heading.is_more_than_a_note(self) -> Bool {
  fields = @fields() else return false
  match fields {
    :dish(price) => price.bytes.any(byte => byte.is_digit())
    :batch(_, _, _) => true
    // Any words could be a part's name. Taking a note for one only refuses the file, so that's the
    // safer mistake.
    :part => @name.words().first() is not some("of" | "is")
    :ingredient(_, _, _) => false  // It has no recipe to leave behind.
  }
}
