// What a caller calls a part or a zone.

pub const max_name_size = 32

pub type Name = Text
  where 1 <= it.size <= max_name_size, it.bytes.all(c => c.is_letter() or c.is_digit() or c == '_')
