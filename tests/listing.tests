import lanepack { Op, Sequence }
import ./helpers { values_in_listing }

type Track = drums | bass | keys
type Song = Sequence<Text, Track>

fn part(value: Str, lanes: [Track]) -> Op<Text, Track> { Op { value, lanes: copy lanes } }

// Two equal songs, whose parts were added in different orders.
fn songs() -> List<Song> {
  (groove, walk, pad) = (part("groove", [:drums]), part("walk", [:bass]), part("pad", [:keys]))
  (lock, riff) = (part("lock", [:keys, :drums]), part("riff", [:bass]))
  [Song.of([groove, walk, pad, lock, riff]), Song.of([pad, walk, riff, groove, lock])]
}

fn listed(song: Song, order: [Track]) -> Text {
  values_in_listing(song.layers_by(track => order.find(track) else order.size))
}

test "equal songs list alike, in the order that's given for their tracks" {
  for song in songs() {
    expect listed(song, [:drums, :bass, :keys]) == "groove walk pad | riff lock"
    expect listed(song, [:keys, :bass, :drums]) == "pad walk groove | lock riff"
  }
}

expect Song.new().layers_by(track => Int(track)).is_empty()

test "a rank can be anything that has an order" {
  for song in songs() {
    expect values_in_listing(song.layers_by(track => Int(track))) == "groove walk pad | riff lock"
    expect values_in_listing(song.layers_by(track => track.name)) == "walk groove pad | riff lock"
    expect values_in_listing(song.layers_by(track => (track != :keys, -F64(Int(track)))))
      == "pad walk groove | lock riff"
  }
}

test "tracks that are ranked alike may come either way round" {
  for song in songs() {
    expect listed(song, [:keys]) is "pad groove walk | lock riff" | "pad walk groove | lock riff"
  }
}
