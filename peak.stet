// Says when a row or a layer should give back its spare room. If each kept room for the most that
// it ever held, a sequence's memory could grow with its history, and not with its size.

// The most items that a container has held since it last gave its room back.
internal type Peak { size: Size = 0 }

internal fn Peak.new() -> Peak { Peak {} }

// Notes a change of size, and returns whether the room should now be given back. That waits until
// three quarters of the items have gone, so their removal pays for moving the rest.
internal fn Peak.follow(edit self, before: Size, after: Size) -> Bool {
  most = max(@size, before)
  is_mostly_spare = after < most / 4
  @size = if is_mostly_spare { after } else { most }
  is_mostly_spare
}
