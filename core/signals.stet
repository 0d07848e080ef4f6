// Error signals. A node that notices an error sends a flag of six zeros. No frame has those, so the
// other nodes notice an error too, and add their own flags. When the last flag has ended, they all
// count a delimiter of eight ones, which puts them back in step.

part of bus

const flag_bits = 6
const delimiter_bits = 8

// An overload is a zero between frames. It's signaled as an error is, but spoils no frame.
type Cause = error | overload

type Signal = flag(Cause, u8) | after_flag | delimiter(u8)

fn Bus.raise_error(edit self, nodes: Mask, error: BusError) {
  @report(nodes, :error(error))
  @enter(nodes, :signal(:flag(:error, 0)))
}

fn Bus.raise_overload(edit self, nodes: Mask) { @enter(nodes, :signal(:flag(:overload, 0))) }

fn Bus.read_signal(edit self, nodes: Mask, signal: Signal, bit: Bit) {
  match signal {
    :flag(cause, passed) => @read_flag(nodes, cause, passed + 1, bit)
    :after_flag => @enter(nodes, :signal(if bit == 0 { :after_flag } else { :delimiter(1) }))
    :delimiter(passed) => @read_delimiter(nodes, passed + 1, bit)
  }
}

fn Bus.read_flag(edit self, nodes: Mask, cause: Cause, count: u8, bit: Bit) {
  if bit == 1 { return @raise_error(nodes, :bit) }
  @enter(nodes, :signal(if count < flag_bits { :flag(cause, count) } else { :after_flag }))
}

fn Bus.read_delimiter(edit self, nodes: Mask, count: u8, bit: Bit) {
  if bit == 1 {
    @enter(
      nodes,
      if count < delimiter_bits { :signal(:delimiter(count)) } else { :intermission(0) },
    )
  } else if count < delimiter_bits {
    @raise_error(nodes, :form)
  } else {
    @raise_overload(nodes)
  }
}
