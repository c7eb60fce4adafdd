pub type Name = Text
  where 1 <= it.size <= 100 and it.bytes.all(byte => byte >= ' '),
    "must be 1 to 100 bytes, with no control characters"
