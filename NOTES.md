# Notes

## Open questions
There are none.

## Rules that must always hold
1. I'm told "ready N" when, and only when, N has been the selected pass's latest exposure, and every
   channel that `--ignore` doesn't list has matched it, for the whole hold time. Even a flicker in
   one starts the hold again. So does a stall, or a switch or a cutback that changes the exposure to
   match and is undone at once.
2. Only the highest-priority live senders of a universe are judged, and if they disagree, the set
   isn't ready.
3. A sender that has been silent past the timeout, or has said that it's stopping, has no control.
4. A saved universe with no sender never matches, even if it was saved dark.
5. A late or repeated packet never overwrites newer levels, even when its number wraps to zero.
6. While a desk that may have control is out of step, neither its old levels nor its backup's are
   called ready or marked. A desk is out of step once it has sent two packets since its count jumped
   back by 20 or more, if they arrive in order and aren't previews.
7. No status or mark overlooks a packet that is queued on the server's socket, whatever is queued
   ahead of it and whenever a stall begins.
8. No exposure is saved until the server has listened long enough to hear every live sender.
9. After a stall of over 0.5 s, I get no `ready`, and no levels are taken for a mark, until every
   desk that died during it has timed out.
10. Once I'm told "marked N", N always means the very levels that were marked, even on the channels
    that were ignored then. They're the ones to match in that pass, until its next mark or a cutback
    takes them back. A confirmed mark, switch or cutback survives a crash.
11. A mark changes only the pass that was selected when its levels were taken, even when operators
    mark, switch and cut back at once.
12. Only `mark anyway` ever makes an exposure that lacks a universe of the exposure before it in its
    pass, even when operators mark at once.
13. A cutback returns each pass to its latest exposure that's left, however old. Yet memory and disk
    use don't keep growing over a long shoot.
14. A refused command changes neither the exposures, their numbers, the selected pass nor the
    running hold.
15. No datagram, however malformed, stops the server.

## Other rules
**Packets**
- Malformed packets, priorities over 200, universes outside 1 to 63,999 and datagrams over 1,500
  bytes are dropped silently. Padding after a packet is ignored.
- The channels that a short packet leaves out count as 0.
- A packet's levels apply at once, even if it names a synchronization universe.
- A packet counts only if it's 1 to 127 ahead of its sender's newest, or if that one is over 2.5 s
  old. E1.31 would also take one that's 20 or more behind, but SPEC.md rules that out.
- A preview, or a packet with an alternate start code such as per-channel priority, advances its
  sender's count. It doesn't set levels or keep old ones live.

**Senders**
- A sender is known by its CID in each universe, and not by its address.
- Tied senders have to agree exactly, whatever the tolerance, and even in an unsaved universe.
- Senders of previews and stops count toward the limits on universes and senders too.
- A sender is out of step once it has sent a packet that's 20 or more behind, and then a later one
  that's still behind or a repeat. If the first was under 20 behind, it's out of step once its old
  levels time out, or at once if it has sent none. The two have to come within 2.5 s of each other.
- A desk that stops, and then restarts under 20 behind, is out of step only once its levels from
  before the stop would have timed out. Until then its backup has control.
- A packet with an alternate start code counts toward showing a restart, at the priority in its
  header. That can raise the sender's new priority, but not lower it.
- Being out of step lasts until the sender sends levels or a stop in order, or for 2.5 s after its
  last packet that's behind. It holds up the set unless it's outranked at both its old and its new
  priority.

**Stalls**
- A stall is counted from the last check before it, and checks are 20 ms apart. So a pause that's
  just under 0.5 s can count as one.
- Only the date shows that the machine has slept, so setting the date forward by over 0.5 s counts
  as a stall too.
- A mark also gets `refused stalled` if a sender was due to time out just as a flood kept the
  socket's queue from emptying, since its next packet may be in there.

**Saving**
- A switch takes effect once it's on disk. A mark whose levels are taken before then goes into the
  pass that's being left.
- While a mark or a cutback is being saved, a `mark` has to cover its pass's latest exposure both
  before and after that change.
- An exposure can't be cut back to until it's on disk.
- While the disk is failing after `error maybe-saved`, even a switch or a cutback that would change
  nothing gets an error, since a restart may find something else. Refusals and `pass` alone are
  still answered.

**The operator's connection**
- If several things are wrong, and the set isn't starting or stalled, a status or a refusal names
  one of them.
- A watcher that falls behind skips to the latest status only once its connection is full. With a
  hold of under 20 ms, a watcher can miss a flicker.
- A client that closes its sending side gets its replies, and then its watch ends.
- White space before and after a command is ignored.
- A line that isn't a command gets `error unknown-command`, and closes the connection.
- A client may stay silent for as long as it likes once it has sent a command, and for 60 s before
  that or partway through a line.
