// Has every call's claims proved for each kind of lane that README.md says is checked. A generic
// function is proved afresh for each type that it's called with, and a proof that's found for one
// may not be for another.
part of proved

pub type Two = a | b
pub type Three = a | b | c
pub type Four = a | b | c | d
pub type Five = a | b | c | d | e
pub type Six = a | b | c | d | e | f
pub type Seven = a | b | c | d | e | f | g
pub type Eight = a | b | c | d | e | f | g | h
pub type Register = Int where 0 <= it < 64

pub fn check_two_cases(lane: Two) { call_everything(lane) }
pub fn check_three_cases(lane: Three) { call_everything(lane) }
pub fn check_four_cases(lane: Four) { call_everything(lane) }
pub fn check_five_cases(lane: Five) { call_everything(lane) }
pub fn check_six_cases(lane: Six) { call_everything(lane) }
pub fn check_seven_cases(lane: Seven) { call_everything(lane) }
pub fn check_eight_cases(lane: Eight) { call_everything(lane) }
pub fn check_bool(lane: Bool) { _ = call_everything(lane).layers() }
pub fn check_u8(lane: u8) { _ = call_everything(lane).layers() }
pub fn check_u32(lane: u32) { _ = call_everything(lane).layers() }
pub fn check_register(lane: Register) { _ = call_everything(lane).layers() }
pub fn check_int(lane: Int) { _ = call_everything(lane).layers() }
pub fn check_text(lane: Text) { _ = call_everything(lane).layers() }

// Makes every call that any lane allows, directly or through another.
fn call_everything<Lane: Key + Copy + Owned>(lane: Lane) -> ignorable Sequence<Text, Lane> {
  ops: List<Op<Text, Lane>> = [Op { value: "p", lanes: [lane] }]
  var song = Sequence.of(ops)
  id = song.append("q", [lane])
  _ = song.insert_before(id, "r", [lane])
  _ = song.insert_after(id, "s", [lane])
  _ = (song.size(), song.lanes(), song.lane(lane), song.at(0, lane), song.position(id, lane))
  _ = (song.first(lane), song.last(lane), song.next(id, lane), song.previous(id, lane))
  _ = (song.dependents(id), song.extract(id) == song)
  _ = song.layers_by(other => other != lane)
  song.rename_lane(lane, lane)
  runs = song.runs((_, op) => op.value == "p")
  _ = song.rewrite(runs.map(run => Rewrite { block: run, ops }))
  _ = song.replace([id], ops)
  song.retain((_, op) => op.value == "p")
  song.remove_all([id])
  song.remove(id)
  song
}
