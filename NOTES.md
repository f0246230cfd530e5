# Notes

## Open questions about the spec
None.

## Rules that must always hold
1. No layer uses a lane twice.
2. Operations that share a lane never change order.
3. Every operation sits in the earliest layer that its predecessors allow.
4. Two sequences that differ only by swapping independent neighbors have equal layers.
5. An edit never loses or alters an operation that I didn't ask it to, and an edit that's refused changes nothing.
6. In its own sequence, an id always means the same operation, and finds nothing once that's removed. A sequence and what's extracted from it never share an id.
7. What I extract for an operation is all that it depends on, and nothing else.
8. A list of rewrites is applied whole or not at all, and is refused only for a true reason.
9. An accepted list of rewrites gives the same layers as making its replacements one at a time, in any order.
10. The runs that are found can always be rewritten together, all or any of them, given replacements on their own lanes.
11. After a rename, the ids that I hold find the same operations, in the same layers, with nothing altered but that lane's name.
12. A rename that's refused changes nothing.
13. A true claim of mine isn't blocked by the package's own, for any kind of lane that README.md says is checked.
14. Equal sequences list equal layers, under any order that tells their lanes apart, and the listing has each operation once, in its own layer.

## Other rules
- An operation has to use at least one lane. Its lanes are kept as they're given, and one that's named twice is occupied once.
- Operations are equal only if they name their lanes in the same order.
- On a lane that an operation doesn't use, `next` and `previous` skip whatever is in its own layer.
- An insertion names a layer. On each of its lanes it comes after what's in earlier layers, and before what's in that layer or later ones. It then sinks as far as it can, so it may end up in an earlier layer than the one named.
- Inserting past the last layer appends.
- A block is any set of operations that nothing else has to run in the middle of. They needn't be connected or in neighboring layers.
- A single replacement may use lanes that its block didn't. On such a lane it goes in at the block's last layer, or earlier if that's needed to stay ahead of something that depends on the block.
- An id that's named twice in a block or in `remove_all` counts once.
- Given a removed id, `get`, `layer_of`, `position` and `remove` return none, and `has` returns false. Every other call refuses it.
- Sequences have no tag, so only a sequence and its extracts tell their ids apart. Two unrelated sequences, two extracts of one, or two copies that were edited separately can have equal ids. After going back to a saved copy, the next operation can get the id of one that was undone.
- An operation's layer is instant to read, even though that makes it slow to remove from the front of a long chain one at a time.
- Blocks are tangled if, with each taken as one operation on all of its lanes, two or more would each have to come before the other, directly or through other operations or blocks. The replacements make no difference to that.
- A tangle's refusal names the blocks on one loop, each once. If several reasons to refuse a list of rewrites are true, any of them may be given.
- A rewrite's refusal and a rename's each have their own type, so a program that matches on every case of `Refusal` needs no change.
- Runs that start in the same layer may be listed in any order.
- A rename whose old name nothing uses is refused for that reason, whatever the new name is.
- A new name that's in use is refused even where the two lanes never meet in a layer.
- An operation's first lane, which listings are sorted by, is the first that it names, and not the one that comes first in the order.
