# Notes

## Open questions about the spec
- **Where does an inserted operation go on lanes that its neighbor doesn't use?** The spec doesn't say. An insertion names a layer, and on each of its lanes it comes after what's in earlier layers, and before what's in that layer or later ones. It then sinks as far as it can, so it may end up in an earlier layer than the one named.
- **What's a block?** Here it's any set of operations that nothing else has to run in the middle of. They needn't be connected or in neighboring layers.
- **May a replacement use lanes that the block didn't?** Here it may. On such a lane it goes in at the block's last layer, or earlier if that's needed to stay ahead of something that depends on the block.
- **Should an id be refused by every sequence but its own?** Here only a sequence and its extracts tell their ids apart. Two unrelated sequences, two extracts of one, or two copies that were edited separately can have equal ids, so a stray one may find or remove the wrong operation. That includes going back to a saved copy: the next operation can get the id of one that was undone. Refusing them all would need a random or caller-given tag for each sequence, and for each copy that's edited.
- **Will a long sequence be used as a queue?** Here each operation stores its layer, so reading it is instant, but removing the first of a long chain renumbers all the rest. Emptying 20,000 from the front, one at a time, takes about 3 seconds, and twice as many take four times as long. The alternative is to work out layers when they're read.

## Rules that must always hold
1. No layer uses a lane twice.
2. Operations that share a lane never change order.
3. Every operation sits in the earliest layer that its predecessors allow.
4. Two sequences that differ only by swapping independent neighbors have equal layers.
5. An edit never loses or alters an operation that I didn't ask it to, and an edit that's refused changes nothing.
6. In its own sequence, an id always means the same operation, and finds nothing once that's removed. A sequence and what's extracted from it never share an id.
7. What I extract for an operation is all that it depends on, and nothing else.

## Other rules
- An operation has to use at least one lane. Its lanes are kept as they're given, and one that's named twice is occupied once.
- Operations are equal only if they name their lanes in the same order.
- On a lane that an operation doesn't use, `next` and `previous` skip whatever is in its own layer.
- Inserting past the last layer appends.
- An id that's named twice in a block or in `remove_all` counts once.
- Given a removed id, `get`, `layer_of`, `position` and `remove` return none, and `has` returns false. Every other call refuses it.
