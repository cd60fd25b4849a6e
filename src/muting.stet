// The things that a reader has muted.
import ./state { Mute, State }

const max_muted = 100

pub data TooManyMuted {}

pub fn mute(edit state: State, reader: Str, thing: Str) {
  if state.has_muted(reader, thing) { return }
  if state.mutes.count_under(reader) >= max_muted { fail TooManyMuted {} }
  state.mutes.insert((reader, thing), Mute {})
}

pub fn unmute(edit state: State, reader: Str, thing: Str) { state.mutes.remove((reader, thing)) }
