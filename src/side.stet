// Which of the two files something is from. A record counts as its side's `sign` in the table.
pub table Side | sign: Int | label: Str {
  old_file     | 1         | "old"
  new_file     | -1        | "new"
}

pub fn Side.other(self) -> Side {
  if self is :old_file { :new_file } else { :old_file }
}
