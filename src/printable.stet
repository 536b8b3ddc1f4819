// Text that can't break a line or a field, since it has no tab, line break or the like.

pub type Printable = Text where it.bytes.all(byte => byte >= ' ')

pub spec fn is_printable(text: [u8]) -> Bool {
  every byte in text { byte >= ' ' }
}
