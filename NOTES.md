# Notes

## Open questions
- Should a desk that says it's stopping, and then restarts under 20 behind, be out of step at once?
  The ticket for stalls and restarts says "once its old levels time out", and a stop isn't a
  timeout. Its packets could also be late ones, which can't undo a stop. So for now its backup has
  control until 2.5 s after the levels from before the stop.

## Rules that must always hold
1. I'm told "ready N" when, and only when, N has been the selected pass's latest exposure, and the
   lights have matched it, for the whole hold time. Even a flicker starts the hold again, and so does
   a stall, or a switch or a cutback that changes the exposure to match and is undone at once. The
   channels that `--ignore` lists are left out of the match.
2. Only the highest-priority live senders of a universe are judged, and if they disagree, the set
   isn't ready.
3. A sender that has been silent past the timeout, or has said that it's stopping, has no control.
4. A saved universe with no sender never matches, even if it was saved dark.
5. A late or repeated packet never overwrites newer levels, even when its number wraps to zero.
6. Once I'm told "marked", those levels are the ones to match in that pass, until its next mark or a
   cutback takes them back. That holds even after a crash, as does a confirmed switch or cutback.
7. No datagram, however malformed, stops the server.
8. A desk that has sent two packets since its count jumped back by 20 or more is never judged or
   marked by its old levels, if they arrive in order and aren't previews.
9. No status or mark overlooks a packet that is queued on the server's socket, whatever is queued
   ahead of it and whenever a stall begins.
10. Only `mark anyway` ever makes an exposure that lacks a universe of the exposure before it in its
    pass, even when operators mark at once.
11. A refused command leaves the exposures, their numbers, the selected pass and the running hold as
    they were.
12. No exposure is saved until the server has listened long enough to hear every live sender.
13. A mark changes only the pass that was selected when its levels were taken, even when operators
    mark, switch and cut back at once.
14. An exposure's number always means the very levels that were marked under it, through any
    switches, cutbacks and crashes.
15. A cutback returns each pass to its latest exposure that's left, however old. Yet memory and disk
    use don't keep growing over a long shoot.
16. Every channel that I haven't listed in `--ignore` is judged as strictly as with no list, down to
    a flicker.
17. If I restart without a channel in that list, it's judged by the level that it really had when
    the exposure was marked.
18. After a stall of over 0.5 s, I get no `ready`, and no levels are taken for a mark, until every
    desk that died during it has timed out.
19. While a desk that may have control is out of step, neither its old levels nor its backup's are
    called ready or marked.

## Other rules
- A sender is known by its CID in each universe, and not by its address.
- A packet counts only if it's 1 to 127 ahead of its sender's newest, or if that one is over 2.5 s
  old. E1.31 would also take one that's 20 or more behind, but SPEC.md rules that out.
- A universe that isn't in the exposure has to be dark, apart from its ignored channels, or have no
  sender.
- Tied senders have to agree exactly, whatever the tolerance, and even in an unsaved universe or on
  an ignored channel.
- Ignoring all of a universe's channels doesn't excuse its senders. It can still be `no-sender` or
  `out-of-step`.
- If an option is given twice, only its last value is read. That goes for `--ignore` too.
- The channels that a short packet leaves out count as 0.
- A preview, or a packet with an alternate start code such as per-channel priority, advances its
  sender's count. It doesn't set levels or keep old ones live.
- A packet with an alternate start code counts toward showing a restart, at the priority in its
  header. That can raise the sender's new priority, but not lower it. Previews don't count.
- A late or repeated packet doesn't keep its sender live, and can't undo a stop within the timeout.
- A sender is out of step once it has sent a packet that's 20 or more behind, and then a later one
  that's still behind or a repeat. If the first was under 20 behind, it's out of step once its old
  levels time out, or at once if it has sent none. The two have to come within 2.5 s of each other.
- Being out of step lasts until the sender sends levels or a stop in order, or for 2.5 s after its
  last packet that's behind. It holds up the set unless it's outranked at both its old and its new
  priority.
- A packet's levels apply at once, even if it names a synchronization universe.
- Malformed packets, priorities over 200, universes outside 1 to 63,999 and datagrams over 1,500
  bytes are dropped silently. Padding after a packet is ignored.
- The hold starts no earlier than the mark, switch or cutback that made its exposure the one to
  match. Nor does it start until 2.5 s after the server begins to listen, so that every live sender
  has been heard. Lights that match in that time are `holding`.
- A switch takes effect once it's on disk. A mark whose levels are taken before then goes into the
  pass that's being left.
- While a mark or a cutback is being saved, a `mark` has to cover its pass's latest exposure both
  before and after that change.
- An exposure can't be cut back to until it's on disk.
- While the disk is failing after `error maybe-saved`, even a switch or a cutback that would change
  nothing gets an error, since a restart may find something else. Refusals and `pass` alone are still
  answered.
- The set counts as overloaded for 2.5 s after a packet that there was no room for, since its sender
  may have control. The hold starts again after that.
- A stall is counted from the last check before it, and checks are 20 ms apart. So a pause that's
  just under 0.5 s can count as one.
- A mark also gets `refused stalled` if a sender was due to time out just as a flood kept the
  socket's queue from emptying, since its next packet may be in there.
- The machine's sleep is a stall. Only the date shows it, so setting the date forward by over 0.5 s
  counts as one too.
- Senders of previews and stops count toward the limits on universes and senders too.
- If several things are wrong, and the set isn't starting or stalled, a status or a refusal names one
  of them.
- A watcher that falls behind skips to the latest status. With a hold of under 20 ms, it can miss a
  flicker. A client that closes its sending side gets its replies, and then its watch ends.
- White space before and after a command is ignored, even after the number of `pass` or `cutback`.
- A line that isn't a command gets `error unknown-command`, and closes the connection. A client may
  stay silent for as long as it likes once it has sent a command, and for 60 s before that or
  partway through a line.
