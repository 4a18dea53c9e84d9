// What the decoder hands over with each block.

// A block that has left the decoder. The feed's first has the index 0.
pub data Released { index: Int, payload: Payload, statistics: Statistics }

// A block is flagged if the check of any of its rows or columns was unresolved when it left. Its
// bytes are then only the decoder's best attempt.
pub type Payload = clean(List<u8>) | flagged(List<u8>)

pub data Statistics {
  // How many of the frame's 262,144 bits the decoder changed. For a clean block, that's how many
  // the fiber flipped.
  corrected_bits: Size = 0,

  // How many of the block's 512 rows, and of its 512 columns, failed their checks when it left.
  // Every row counts as failed if a stuck fiber explains the frame as well as the corrections do.
  // So does every row or column that it shares with a neighbor, if either frame arrived inverted.
  unresolved_rows: Size = 0,
  unresolved_columns: Size = 0,

  // How often one of its rows asked to change the block before it, once that had been released.
  rejected_corrections: Int = 0,

  // How often one of its rows was decoded, which measures the decoder's work.
  rows_decoded: Int = 0,
}

pub fn Released.new(index: Int, take bytes: List<u8>, statistics: Statistics) -> Released {
  is_resolved = statistics.unresolved_rows == 0 and statistics.unresolved_columns == 0
  Released { index, payload: if is_resolved { :clean(bytes) } else { :flagged(bytes) }, statistics }
}

pub spec fn Released.bytes(self) -> [u8] {
  match @payload {
    :clean(bytes) | :flagged(bytes) => bytes
  }
}
