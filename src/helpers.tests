// What the tests of the station, its replies and the desk share.
import bytes
import ./commands { Command, Invalid }
import ./replies
import ./station { Station }

pub type Team = camera | radar | sounder

pub fn at(seconds: Int) -> Moment { Moment.epoch() + 1s * seconds }

pub fn command_of(line: Str, now: Moment) -> Command {
  commands.split(line, has_newline: true).parse(now) else panic("it's a command")
}

// Carries out a line at time 0, and returns the reply.
pub fn send(edit state: Station, line: Str) -> Text fails Invalid {
  replies.carry_out(edit state, command_of(line, at(0)), at(0)).text
}

pub fn run_until(edit state: Station, time: Moment) {
  while state.advance(time) is not none {}
}

pub fn saved_and_read_back(state: Station) -> Station {
  bytes.try_decode<Station>(bytes.encode(state)) else panic("it reads back")
}
