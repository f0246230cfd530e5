# Notes

## Open questions about the spec
None.

## Rules that must always hold
1. No layer uses a lane twice.
2. Operations that share a lane never change order.
3. Every operation sits in the earliest layer that its predecessors allow.
4. Two sequences that differ only by swapping independent neighbors have equal layers. Equal sequences list those alike, under any order that tells their lanes apart, and a listing has each operation once, in its own layer.
5. An edit never loses or alters an operation that I didn't ask it to.
6. An edit that's refused changes nothing. That includes a rename, and a list of rewrites, which is applied whole or not at all.
7. In its own sequence, an id always means the same operation, and finds nothing once that's removed. After a rename it finds that operation in the same layer, with nothing altered but the lane's name. A sequence and what's extracted from it never share an id.
8. What I extract for an operation is all that it depends on, and nothing else.
9. A list of rewrites is refused only for a true reason. One that's accepted gives the same layers as making its replacements one at a time, in any order.
10. The runs that are found can always be rewritten together, all or any of them, given replacements on their own lanes.
11. A true claim of mine isn't blocked by the package's own, for any kind of lane that README.md says is checked.

## Other rules
- An operation's lanes are kept as they're given, and one that's named twice is occupied once.
- Operations are equal only if they name their lanes in the same order.
- An operation's first lane, which listings are sorted by, is the first that it names, and not the one that comes first in the order.
- On a lane that an operation doesn't use, `next` and `previous` skip whatever is in its own layer.
- An id that's named twice in a block or in `remove_all` counts once.
- Given a removed id, `get`, `layer_of`, `position` and `remove` return none, and `has` returns false. Every other call refuses it.
- If several reasons to refuse a list of rewrites are true, any of them may be given.
- Runs that start in the same layer may be listed in any order.
- A rename whose old name nothing uses is refused for that reason, whatever the new name is.
