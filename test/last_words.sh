#!/bin/sh
# Lets a refusal end a program, and checks the first line that it leaves on standard error.
set -eu
mkdir -p tmp
folder=$(mktemp -d tmp/last_words_XXXXXX)
trap 'rm -r "$folder"' EXIT

# Takes a type of lane, a name that's in use, one that isn't, and the line to expect.
check() {
  cat > "$folder/main.stet" <<END
import lanepack { Sequence }

fn main() {
  var jobs = Sequence<Text, $1>.new()
  _ = jobs.append("cut", [$2])
  jobs.rename_lane($3, $2)
}
END
  stet build "$folder/main.stet" --dev -o "$folder/main"
  status=0
  "$folder/main" 2> "$folder/errors" || status=$?
  cat "$folder/errors"
  test "$status" = 1
  test "$(head -n 1 "$folder/errors")" = "$4"
}

check Text '"saw"' '"sow"' 'error: no operation uses the lane sow, which was to be renamed'
check 'Int?' 1 2 'error: RenameRefusal'
