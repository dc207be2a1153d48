import codec

// The checksums here were worked out by zlib.
test "frames have the documented bytes" {
  request = Request { address: 7, bit: true, body: :task(:read(0x0102)) }
  expect codec.hex(request.encode()) == "07840201ed069e1f"

  reply = Reply { address: 7, bit: true, has_events: true, body: :event(['h', 'i']) }
  expect codec.hex(reply.encode()) == "07d468691a4259af"
}

fn request_in_hex(take body: RequestBody) -> Text {
  codec.hex(Request { address: 7, bit: false, body }.encode())
}

test request_in_hex {
  :reset               => "0701aeb49f79"
  :check               => "070214e596e0"
  :collect             => "070382d59197"
  :task(:read(0x0102)) => "070402016d1dabfe"
  :task(:command([9])) => "0705097683a5fe"
}

fn reply_in_hex(take body: ReplyBody) -> Text {
  codec.hex(Reply { address: 7, bit: false, has_events: false, body }.encode())
}

test reply_in_hex {
  :ready                 => "0711caa42864"
  :restarted             => "071270f521fd"
  :idle                  => "0713e6c5268a"
  :event([9])            => "07140966a07cad"
  :answer(:done([9]))    => "071509279167b4"
  :answer(:refused([9])) => "071609e4c24a9f"
}

test "the bit and the flag each have their own place in the control byte" {
  expect Reply { address: 7, bit: true, has_events: false, body: :idle }.encode()[1] == 0x93
  expect Reply { address: 7, bit: false, has_events: true, body: :idle }.encode()[1] == 0x53
}

test "a request reads back the same, and is never taken for a reply" (request: Request) {
  expect Request.decode(request.encode()) == request
  expect Reply.decode(request.encode()) is none
}

test "a reply reads back the same, and is never taken for a request" (reply: Reply) {
  expect Reply.decode(reply.encode()) == reply
  expect Request.decode(reply.encode()) is none
}

test "a frame is refused if a bit is flipped or its end is cut off" (reply: Reply) {
  frame = reply.encode()
  for at in 0..frame.size {
    expect Reply.decode(frame[..at]) is none
    for shift in 0..8 {
      var damaged = copy frame
      damaged[at] ^= u8(1 << shift)
      expect Reply.decode(damaged) is none
    }
  }
}

test "each message has only one frame" (address: Address, payload: List<u8>) {
  for control in 0..256 {
    frame = seal(address, u8(control), payload)
    if Request.decode(frame) is some(request) { expect request.encode() == frame }
    if Reply.decode(frame) is some(reply) { expect reply.encode() == frame }
  }
}
