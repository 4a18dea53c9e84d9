// Decides which of the decoder's blocks are the feed's next, and counts those that were missed.

import ../code/layout { payload_size }
import ../code/report as code
import ./end { Length }
import ./label { Name, Place }
import ./packing { Contents, block_size, is_payload_for, unpack }
import ./report { Alarm, Block, Report, are_for_blocks }

// `place` is the latest clean block's, and `clean_bytes` counts the bytes in all the clean blocks.
pub type Tally { name: Name, pub readonly place: Place, pub readonly clean_bytes: Length }
  claim @clean_bytes <= @place

pub fn Tally.new(name: Name) -> Tally { Tally { name, place: 0, clean_bytes: 0 } }

// The lowest number whose turn hasn't passed.
pub fn Tally.next(self) -> Int { @place.ceil_div(block_size) }

// `cause` is what was seen to be wrong with the block's frame as it arrived, if anything. It only
// matters if the block can't be read.
internal fn Tally.judge(edit self, take released: code.Released, cause: Alarm?) -> Report {
  proved require released.bytes().size == payload_size
  claim @name == old @name and result is not :end(_)
  claim are_for_blocks([result], (old self).next(), @next())

  // A clean block is one that the code passed, with the followed feed's name and its own number.
  claim if result is :block(block) {
    (old released).payload is :clean(payload)
      and is_payload_for(payload, Contents {
        name: @name,
        number: block.number,
        bytes: block.bytes,
      })
      and block.statistics == (old released).statistics
  }

  statistics = released.statistics
  contents = match take released.payload {
    :clean(payload) => unpack(payload)
    :flagged(_) => none
  }

  Contents { name, number, bytes } =
    take contents else return :alarm(cause else :flagged(statistics))
  if name != @name { return :alarm(:other_feed(name)) }
  if number < @next() { return :alarm(:turn_passed) }
  missed = number - @next()
  @place = number * block_size + bytes.size
  @clean_bytes += bytes.size
  :block(Block { number, bytes, statistics, missed })
}
