// The requests and replies that cross the link, and their bytes.
//
// A frame is an address, a control byte, a payload, and the little-endian CRC-32 of those three.
// Requests and replies have different kinds, so an end that hears its own echo ignores it.
import crc

// The masks of the control byte.
const bit_mask: u8 = 0x80
const events_mask: u8 = 0x40
const kind_mask: u8 = 0x3f

const header_size = 2
const checksum_size = 4

// Names a device on the link.
pub type Address = u8

// Names something in a device that can be read, such as a temperature or a block of registers.
pub type Point = u16

// What a device's own code is asked to do.
pub type Task = read(Point) | command(List<u8>)

// How a task ended. The bytes are a value, a command's result, or the reason for a refusal.
pub type Answer = done(List<u8>) | refused(List<u8>)

pub type RequestBody =
  | reset    // Starts the sequence of bits again.
  | check    // Asks only for the flag. It's also the probe of an offline device.
  | collect  // Asks for the oldest event.
  | task(Task)

pub type ReplyBody =
  | ready      // The device has been reset.
  | restarted  // The device does nothing until it's reset.
  | idle       // The device has nothing to add to its flag.
  | event(List<u8>)
  | answer(Answer)

pub data Request { address: Address, bit: Bool, body: RequestBody }

// `has_events` says that events are waiting, apart from any that this reply carries.
pub data Reply { address: Address, bit: Bool, has_events: Bool, body: ReplyBody }

// Whether this is a reply to the request, by the table in README.md.
pub spec fn Reply.answers(self, request: Request) -> Bool {
  is_right_kind = match @body {
    :ready => request.body is :reset
    :restarted => request.body is not :reset
    :idle | :event(_) => request.body is :check | :collect
    :answer(_) => request.body is :task(_)
  }

  @address == request.address and @bit == request.bit and is_right_kind
}

pub fn Request.encode(self) -> List<u8> {
  flags: u8 = if @bit { bit_mask } else { 0 }
  match @body {
    :reset => seal(@address, flags | 0x01, [])
    :check => seal(@address, flags | 0x02, [])
    :collect => seal(@address, flags | 0x03, [])
    :task(:read(point)) => seal(@address, flags | 0x04, point.le_bytes())
    :task(:command(command)) => seal(@address, flags | 0x05, command)
  }
}

// Returns none if the frame is damaged or isn't a request.
pub fn Request.decode(frame: [u8]) -> Request? {
  claim never panics

  Parts { address, control, payload } = try unseal(frame)
  body: RequestBody = match control & ~bit_mask {
    0x01 if payload.is_empty() => :reset
    0x02 if payload.is_empty() => :check
    0x03 if payload.is_empty() => :collect
    0x04 if payload.size == 2 => :task(:read(try payload.le16(0)))
    0x05 => :task(:command(copy payload))
    else => return none
  }

  Request { address, bit: (control & bit_mask) != 0, body }
}

pub fn Reply.encode(self) -> List<u8> {
  flags: u8 = (if @bit { bit_mask } else { 0 }) | (if @has_events { events_mask } else { 0 })
  match @body {
    :ready => seal(@address, flags | 0x11, [])
    :restarted => seal(@address, flags | 0x12, [])
    :idle => seal(@address, flags | 0x13, [])
    :event(event) => seal(@address, flags | 0x14, event)
    :answer(:done(value)) => seal(@address, flags | 0x15, value)
    :answer(:refused(reason)) => seal(@address, flags | 0x16, reason)
  }
}

// Returns none if the frame is damaged or isn't a reply.
pub fn Reply.decode(frame: [u8]) -> Reply? {
  claim never panics

  Parts { address, control, payload } = try unseal(frame)
  body: ReplyBody = match control & kind_mask {
    0x11 if payload.is_empty() => :ready
    0x12 if payload.is_empty() => :restarted
    0x13 if payload.is_empty() => :idle
    0x14 => :event(copy payload)
    0x15 => :answer(:done(copy payload))
    0x16 => :answer(:refused(copy payload))
    else => return none
  }

  Reply { address, bit: (control & bit_mask) != 0, has_events: (control & events_mask) != 0, body }
}

pub proof fn request_reads_back(request: Request) {
  claim Request.decode(request.encode()) == request
}

pub proof fn reply_reads_back(reply: Reply) { claim Reply.decode(reply.encode()) == reply }

type Parts { address: Address, control: u8, payload: [u8] }

fn seal(address: Address, control: u8, payload: [u8]) -> List<u8> {
  var frame: List<u8> = [address, control]
  frame.extend(payload)
  frame.put_le32(crc.crc32(0, frame))
  frame
}

fn unseal(frame: [u8]) -> Parts? {
  if frame.size < header_size + checksum_size { return none }
  end = frame.size - checksum_size
  if frame.le32(end) != crc.crc32(0, frame[..end]) { return none }
  Parts { address: frame[0], control: frame[1], payload: frame[header_size..end] }
}
