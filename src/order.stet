// An order for materials, as it's saved.
import ../share/pricing { Formula }

pub type Title = Text
  where not it.is_blank() and it.char_count() <= 100, "Enter a title of up to 100 characters."

pub type Site = Text
  where not it.is_blank() and it.char_count() <= 200, "Enter a place of up to 200 characters."

pub type Notes = Text where it.char_count() <= 2_000, "Keep the notes to 2,000 characters."

pub type Material = Text
  where not it.is_blank() and it.char_count() <= 200, "Name a material in up to 200 characters."

// This is text because suppliers only read it, and each trade has its own units.
pub type Quantity = Text
  where not it.is_blank() and it.char_count() <= 40, "Enter a quantity, such as 40 sheets."

pub data Line { key id: Int, material: Material, quantity: Quantity }
pub type Lines = List<Line> where 1 <= it.size <= 100, "List from 1 to 100 materials."

// What the purchaser publishes. Suppliers bid on the strength of it, so it never changes.
pub data Posting { title: Title, site: Site, lines: Lines, notes: Notes, formula: Formula }

pub data Order { posting: Posting, posted_by: Text, posted_at: Moment, deadline: Moment }
