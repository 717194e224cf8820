// A checksum that depends on the order of its words. The scripts in test/ pin its values.

pub data Checksum { value: u64 = 0 }

pub fn Checksum.add(edit self, word: u64) {
  @value = (@value.rotate_left(23) ^ word) *% 0x9e37_79b9_7f4a_7c15
}

pub Checksum is Shown {
  fn text(self) -> Text { @value.hex(16) }
}
