// A plain model of one node, written from CAN's rules and the changes in NOTES.md. It keeps lists
// of bits and ordinary numbers, and takes only types from the package.
import boatbus { BusError, DropReason, EventKind, Frame, Health, Id }
import ../core/plain_wire { checksum_of, encode, ends_with_run, number_of }

pub type Mode =
  | idle
  | body
  | tail
  | active_flag
  | passive_flag
  | waiting
  | delimiter
  | intermission
  | pause
  | off
  | restarting

// An ordinary frame has no lifetime.
pub data Held {
  frame: Frame,
  queued_at: Int,
  lifetime: Int? = none,
  is_on_wire: Bool = false,
  is_replaced: Bool = false,
}

pub data PlainNode {
  now: Int = 0,
  queue: List<Held> = [],
  // Whether it started the latest frame and hasn't lost, and that frame's bits.
  is_sender: Bool = false,
  script: List<u8> = [],
  // Whether it has reported a frame as sent, and hasn't started since.
  has_sent: Bool = false,
  mode: Mode = :idle,
  // The bits read since the mode began, and the latest frame's bits without its stuff bits.
  seen: List<u8> = [],
  unstuffed: List<u8> = [],
  frame: Frame? = none,
  // The frame that it has acknowledged, until it has received it or met an error.
  acknowledged: Frame? = none,
  owes_for_ack: Bool = false,
  // The place in the identifier at which it lost, and any longer pause than usual that it owes.
  lost_at: Int? = none,
  owed_pause: Int? = none,
  gaps: Int = 0,
  send_faults: Int = 0,
  receive_faults: Int = 0,
  events: List<(Int, EventKind)> = [],
}

pub fn PlainNode.health(self) -> Health {
  Health {
    standing: if @send_faults > 255 {
      :silenced
    } else if @is_passive() {
      :passive
    } else {
      :active
    },
    send_faults: @send_faults,
    receive_faults: @receive_faults,
  }
}

pub fn PlainNode.restart(edit self) -> Bool {
  if @mode is not :off { return false }
  @begin(:restarting)
  @gaps = 0
  true
}

// Some node has posted a newer reading with this identifier.
pub fn PlainNode.replace_readings(edit self, id: Id) {
  for edit held in @queue {
    if held.frame.id == id { held.is_replaced = true }
  }

  @drop_replaced()
}

fn PlainNode.drop_replaced(edit self) { @drop_waiting(:replaced, held => held.is_replaced) }

pub fn PlainNode.drop_expired(edit self) {
  now = @now
  @drop_waiting(:expired, held => held.lifetime is some(bits) and now >= held.queued_at + bits)
}

fn PlainNode.drop_waiting(edit self, reason: DropReason, is_outdated: fn(Held) -> Bool) {
  dropped = @queue.filter(held => is_outdated(held) and not held.is_on_wire)
  for held in dropped.sorted_by(held => held.frame.id) {
    @queue.retain(other => other != held)
    @note(:dropped(held.frame, reason))
  }
}

pub fn PlainNode.output(self) -> u8 {
  match @mode {
    :idle if not @queue.is_empty() => 0
    :body if @is_sender => @script[@seen.size]
    :tail if @seen.size == 1 and not @is_sender and @frame is not none => 0
    :active_flag => 0
    else => 1
  }
}

pub fn PlainNode.input(edit self, bit: u8) {
  sent = @output()
  @seen.push(bit)
  count = @seen.size
  match @mode {
    :idle => if bit == 0 or sent == 0 {
      @start_frame(true)
      if bit == 1 { @error(:bit) }
    }
    :body => @body_bit(sent, bit)
    :tail => @tail_bit(sent, bit)
    :active_flag => if bit == 1 { @error(:bit, 8, 8) } else if count == 6 { @begin(:waiting) }
    :passive_flag => {
      if @owes_for_ack and @seen.find(0) == count - 1 { @count_fault(8, 0) }
      if ends_with_run(@seen, 6) {
        if bit == 1 { @begin_delimiter(6) } else { @begin(:waiting) }
      }
    }
    :waiting if bit == 1 => @begin_delimiter(1)
    :waiting if count == 1 => @count_fault(0, 32)
    :waiting => if count % 8 == 0 { @count_fault(8, 8) }
    :delimiter => if bit == 0 {
      @error_between_frames()
    } else if count == 8 {
      @begin(:intermission)
    }
    :intermission if count < 3 => if bit == 0 { @error_between_frames() }
    :intermission => {
      must_pause = @owed_pause is not none or (@is_sender and @is_passive())
      if bit == 0 {
        @start_frame(not must_pause)
      } else {
        @begin(if must_pause { :pause } else { :idle })
      }
    }
    :pause => if bit == 0 {
      @start_frame(false)
    } else if count == (@owed_pause else 8) {
      @begin(:idle)
    }
    :off => {}
    :restarting => if bit == 1 and ends_with_run(@seen, 11) { @count_gap() }
  }

  if @send_faults > 255 and @mode is not :off and @mode is not :restarting {
    @note(:silenced)
    @begin(:off)
  }

  // An attempt may have just failed.
  @drop_replaced()
  @drop_expired()
  @now += 1
}

fn PlainNode.start_frame(edit self, may_send: Bool) {
  @mode = :body
  @seen = [0]
  @unstuffed = [0]
  @lost_at = none
  @owed_pause = none
  @is_sender = may_send and not @queue.is_empty()
  if not @is_sender { return }
  place = @queue.find_min_by(held => held.frame.id) else panic("the queue isn't empty")
  @queue[place].is_on_wire = true
  @script = encode(@queue[place].frame.id, @queue[place].frame.data())
  @has_sent = false
  @note(:started)
}

fn PlainNode.body_bit(edit self, sent: u8, bit: u8) {
  is_stuff_bit = ends_with_run(@seen[..@seen.size - 1], 5)
  if not is_stuff_bit { @unstuffed.push(bit) }
  if @is_sender and sent != bit {
    if bit == 1 or @unstuffed.size > 12 { return @error(:bit) }
    if is_stuff_bit { return @error(:stuffing, 1) }
    @is_sender = false
    @end_attempt()
    @lost_at = @unstuffed.size - 1
    @note(:lost_arbitration)
  }

  if ends_with_run(@seen, 6) { return @error(:stuffing) }
  if @unstuffed.size < 19 or ends_with_run(@seen, 5) { return }
  size = min(number_of(@unstuffed[15..19]), 8)
  end = 19 + 8 * size
  if @unstuffed.size < end + 15 { return }

  data = List.filled_by(size, i => u8(number_of(@unstuffed[19 + 8 * i..27 + 8 * i])))
  is_intact = checksum_of(@unstuffed[..end]) == @unstuffed[end..]
  @frame = if is_intact { Frame(number_of(@unstuffed[1..12]), data) } else { none }
  @begin(:tail)
}

// The tail is a gap, the acknowledgment, another gap and seven end bits.
fn PlainNode.tail_bit(edit self, sent: u8, bit: u8) {
  if sent == 0 { @acknowledged = @frame }
  match @seen.size {
    2 if @is_sender => if bit == 1 { @error(:no_ack) }
    2 if sent == 1 => {}
    2 if bit == 1 => @error(:bit)
    2 => @receive_faults = max(@receive_faults - 1, 0)
    _ if bit == 0 => @error(:form)
    3 if @frame is none => @error(:checksum)
    9 => if @acknowledged.take() is some(frame) { @note(:received(frame)) }
    10 => {
      if @queue.find_where(held => held.is_on_wire) is some(place) {
        Held { frame, queued_at, .. } = @queue.remove(place)
        @note(:sent(frame, @now + 1 - queued_at))
        @has_sent = true
        if @send_faults > 0 {
          @send_faults -= 1
        } else if @receive_faults > 0 {
          @receive_faults -= 1
        }
      }

      @begin(:intermission)
    }
    else => {}
  }
}

fn PlainNode.error(edit self, error: BusError, as_sender: Int = 8, as_receiver: Int = 1) {
  if @acknowledged.take() is some(frame) and @is_passive() { @note(:received(frame)) }
  @note(:error(error))
  @end_attempt()
  if @mode is :body | :tail and @lost_at is some(place) { @owed_pause = 8 + place }
  @begin(if @is_passive() { :passive_flag } else { :active_flag })
  @owes_for_ack = @is_passive() and error is :no_ack
  if @owes_for_ack { @owed_pause = 21 } else { @count_fault(as_sender, as_receiver) }
}

fn PlainNode.end_attempt(edit self) {
  for edit held in @queue { held.is_on_wire = false }
}

fn PlainNode.error_between_frames(edit self) {
  @error(:form, 0, 0)
  if @receive_faults < 256 { @receive_faults += 1 }
}

fn PlainNode.count_fault(edit self, as_sender: Int, as_receiver: Int) {
  if @is_sender and not @has_sent {
    @send_faults += as_sender
  } else if @receive_faults < 256 {
    @receive_faults += as_receiver
  }
}

fn PlainNode.count_gap(edit self) {
  @seen.clear()
  @gaps += 1
  if @gaps < 128 { return }
  @send_faults = 0
  @receive_faults = 0
  @note(:rejoined)
  @begin(:idle)
}

fn PlainNode.begin(edit self, mode: Mode) {
  @mode = mode
  @seen.clear()
}

fn PlainNode.begin_delimiter(edit self, ones_so_far: Size) {
  @mode = :delimiter
  @seen = List.filled(ones_so_far, u8(1))
}

fn PlainNode.note(edit self, kind: EventKind) { @events.push((@now, kind)) }
fn PlainNode.is_passive(self) -> Bool { @send_faults >= 128 or @receive_faults >= 128 }
