import polling { CommandId, Notice }

fn printed(notice: Notice) -> Text { "{notice}" }

test printed {
  :outcome(4, CommandId(0), :done([1, 255])) => "device 4, command 0: done [01ff]"
  :outcome(4, CommandId(1), :refused([]))    => "device 4, command 1: refused []"
  :outcome(4, CommandId(2), :unknown)        => "device 4, command 2: may have run"
  :outcome(4, CommandId(3), :not_sent)       => "device 4, command 3: not sent"
  :event(4, [16])                            => "device 4, event: [10]"
  :reading(4, 9, :done([2]))                 => "device 4, point 9: [02]"
  :reading(4, 9, :refused([2]))              => "device 4, point 9: refused [02]"
  :no_answer(4, 9)                           => "device 4, point 9: no answer"
  :online(4)                                 => "device 4 is online"
  :offline(4)                                => "device 4 is offline"
  :restarted(4)                              => "device 4 has restarted"
}
