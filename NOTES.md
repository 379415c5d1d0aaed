# Notes

## Open questions
- **Is a packet that's 20 or more behind late, or from a sender that restarted?** E1.31 takes it for
  a restart and accepts it, but SPEC.md says that a late packet never overwrites newer levels. We
  follow SPEC.md: a packet counts only if it's 1 to 127 ahead. So a sender that restarts its count
  can go unheard for up to the 2.5 s timeout, and is out of step meanwhile. One byte can't tell a
  packet that's over 128 behind from a new one, and after the timeout any number starts a new stream.
- **Does a universe that wasn't in the exposure matter?** We say yes, since a lamp that has come on
  spoils the frame. It has to be dark or have no sender, and its tied senders have to agree.
- **Do tied senders get the tolerance?** We say no. They have to agree exactly.
- **Should a mark be refused just after startup?** We take it, though for the first 2.5 s a live
  sender may not have been heard yet. The status shows any difference once that sender is heard.

## Rules that must always hold
1. I'm told "ready" when, and only when, the lights have matched my last exposure for the whole hold
   time. Even a flicker starts the hold again.
2. Only the highest-priority live senders of a universe are judged, and if they disagree, the set
   isn't ready.
3. A sender that has been silent past the timeout, or has said that it's stopping, has no control.
4. A saved universe with no sender never matches, even if it was saved dark.
5. A late or repeated packet never overwrites newer levels, even when its number wraps to zero.
6. Once I'm told "marked", those levels are the ones to match until the next mark, even after a crash.
7. No datagram, however malformed, stops the server.
8. A desk that has sent two packets since its count jumped back by 20 or more is never judged or
   marked by its old levels.
9. No status or mark overlooks a packet that had reached the server, even after a stall.

## Other rules
- A sender is known by its CID in each universe, and not by its address.
- The channels that a short packet leaves out count as 0.
- A preview, or a packet with an alternate start code such as per-channel priority, advances its
  sender's count. It doesn't set levels or keep old ones live.
- A late or repeated packet doesn't keep its sender live, and can't undo a stop within the timeout.
- A sender is out of step once it has sent a packet that's 20 or more behind, and then a later one
  that's still behind. That lasts until it sends levels or a stop in order, or for 2.5 s after the
  last such packet. It holds up the set unless it's outranked at both its old and its new priority.
- A packet's levels apply at once, even if it names a synchronization universe.
- Malformed packets, priorities over 200, universes outside 1 to 63,999 and datagrams over 1,500
  bytes are dropped silently. Padding after a packet is ignored.
- A mark replaces the whole exposure, so it leaves out a universe that has no sender by then.
- The hold starts no earlier than the mark. For an exposure from before a restart, it starts no
  earlier than 2.5 s after startup, so that every live sender has been heard.
- The set counts as overloaded for 2.5 s after a packet that there was no room for, since its sender
  may have control. The hold starts again after that.
- If several things are wrong, the status names one of them.
- A watcher that falls behind skips to the latest status.
- A line that isn't a command gets `error unknown-command`, and closes the connection. A client may
  stay silent for as long as it likes once it has sent a command, and for 60 s before that or
  partway through a line.
