// What a master tells its user.
import ./frame { Address, Answer, Point }

pub type Notice =
  | event(Address, List<u8>)  // The device keeps it until the master's next request.
  | reading(Address, Point, Answer)
  | online(Address)  // The device answered for the first time, or after being offline.
  | offline(Address)
  | restarted(Address)  // The device lost its memory, and with it any events that were waiting.
