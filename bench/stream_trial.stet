// Sends a feed down one simulated fiber as a stream, and counts and times what comes out.

import ../fiber { ErrorRate, Fiber }
import ../stream { Receiver, Report, Sender, block_size }
import ./source { Source }

pub data StreamTrial {
  clean: Int = 0,
  missed: Int = 0,
  wrong: Int = 0,
  alarms: Int = 0,
  end: Int? = none,
  sending: Duration = 0s,
  receiving: Duration = 0s,
}

pub fn run_stream_trial(blocks: Size, error_rate: ErrorRate, piece_size: Size) -> StreamTrial {
  var fiber = Fiber.new(error_rate, seed: 2), trial = StreamTrial {}
  var sender = Sender.new(7), receiver = Receiver.new(7)
  source = Source.new(block_size)
  for n in 0..blocks {
    sent_at = Clock.monotonic()
    var frame = List<u8>()
    for piece in source.block(n).chunks(piece_size) { frame = sender.send(piece) }
    trial.sending += Clock.monotonic() - sent_at
    _ = fiber.carry(edit frame)
    trial.receive(edit receiver, frame, piece_size, source)
  }

  var ending = sender.finish()
  _ = fiber.carry(edit ending)
  trial.receive(edit receiver, ending, piece_size, source)
  trial
}

fn StreamTrial.receive(
  edit self,
  edit receiver: Receiver,
  bytes: [u8],
  piece_size: Size,
  source: Source,
) {
  received_at = Clock.monotonic()
  var reports = List<Report>()
  for piece in bytes.chunks(piece_size) { reports.append(receiver.push(piece)) }
  @receiving += Clock.monotonic() - received_at
  for report in reports {
    match report {
      :block(block) => {
        @clean += 1
        @missed += block.missed
        if block.bytes != source.block(block.number) { @wrong += 1 }
      }
      :alarm(_) => @alarms += 1
      :end(length) => @end = length
    }
  }
}
