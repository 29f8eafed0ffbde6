// The titles that the county owns. Each has enough copies for a club of twelve.
import ../rules/requests { is_outside }

// `popularity` is how many readers ask for the title in a typical hundred days.
pub table Title | label: Str   | author: Str         | copies: Int | popularity: Int | color: Literal {
  emma          | "Emma"       | "Jane Austen"       | 18          | 68              | "#d9578b"
  dracula       | "Dracula"    | "Bram Stoker"       | 16          | 62              | "#b5302f"
  passing       | "Passing"    | "Nella Larsen"      | 15          | 56              | "#e07a24"
  jane_eyre     | "Jane Eyre"  | "Charlotte Brontë"  | 16          | 54              | "#8a5bbf"
  kidnapped     | "Kidnapped"  | "R. L. Stevenson"   | 14          | 44              | "#2f74c9"
  my_antonia    | "My Ántonia" | "Willa Cather"      | 14          | 42              | "#bd9413"
  cranford      | "Cranford"   | "Elizabeth Gaskell" | 14          | 38              | "#1c9c94"
  moby_dick     | "Moby-Dick"  | "Herman Melville"   | 14          | 32              | "#46588c"
  walden        | "Walden"     | "H. D. Thoreau"     | 14          | 28              | "#4f9140"
  ulysses       | "Ulysses"    | "James Joyce"       | 15          | 24              | "#8c6a4f"
}

// The page counts a title's own copies from 1, and its outside copies from 1 again.
pub fn shown_number(item: Int) -> Int {
  if is_outside(item) { -item } else { item + 1 }
}

// Such as "#3" for the county's third copy, or "outside #1" for the first it borrows.
pub fn short_name(item: Int) -> Text {
  "{if is_outside(item) { "outside " } else { "" }}#{shown_number(item)}"
}

// Such as "Emma #3", or "Emma (outside #1)".
pub fn Title.copy_name(self, item: Int) -> Text {
  if is_outside(item) { "{@label} ({short_name(item)})" } else { "{@label} {short_name(item)}" }
}

expect [0, 2, -1].map(item => Title.emma.copy_name(item))
  == ["Emma #1", "Emma #3", "Emma (outside #1)"]

expect Title.all.all(title => title.copies >= 12)
