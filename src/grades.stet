// A grade's limit is the most candidates that any one step may ask the reader to list.
pub table Grade | limit: Size | title: Str {
  easy          | 6           | "Easy"
  medium        | 12          | "Medium"
  hard          | 24          | "Hard"
}

pub fn Grade.is_at_least(self, other: Grade) -> Bool { @limit >= other.limit }

pub table next_easier(grade: Grade) -> Grade? {
  :easy   => none
  :medium => :easy
  :hard   => :medium
}
