# Stage Lighting Hold Receiver
On a stop-motion set, each frame has to be lit like the one before. This server listens to the
lighting desk, and tells the camera operator when it is. You *mark* an exposure, which saves the
current levels, and the server says `ready` once the lights have matched them for the *hold time*.

The desk sends sACN (ANSI E1.31) over UDP. Each packet has the levels of one *universe*, which is a
numbered group of up to 512 channels. If several desks send a universe, the one with the highest
priority has control. A desk loses control if it says that it's stopping, or is silent for 2.5 s.

## Trying it without a desk
Run this in bash, from this folder. demo/desk.sh stands in for a desk with one channel lit.

```bash
stet build
tmp/main --sacn 127.0.0.1:5568 --control 127.0.0.1:5569 --data "$(mktemp -d)" &
server=$!
demo/desk.sh 5568 200 &
desk=$!
sleep 4  # The server takes no marks for its first 2.5 s.
exec 3<>/dev/tcp/127.0.0.1/5569
printf 'mark\nwatch\n' >&3
head -n 3 <&3
kill $desk $server
```

The server logs a few notes about its new data folder, and says that it's listening. Then you get
`marked 1` and `holding 1`, and a second later `ready 1`.

## Running it on a set
Start the server as above, with a data folder that you'll keep, and have the desk send unicast sACN
to the `--sacn` address. Stop it with Ctrl-C or SIGTERM.

| Option | Meaning |
|-|-|
| `--sacn HOST:PORT` | Where the desk sends unicast sACN. For a desk on another machine, use this one's address on the lighting network |
| `--control HOST:PORT` | Where the operator connects, over TCP. There's no sign-in, so anyone who can reach it can mark and cut back |
| `--hold TIME` | How long the lights have to match (1s by default) |
| `--tolerance N` | How far each channel may be from its saved level, out of 255 (0 by default) |
| `--ignore LIST` | Channels to leave out of the match, such as `1/3,2/10-12` (none by default) |
| `--data FOLDER` | Where the exposures and the selected pass are kept across restarts (data by default) |

If an option is given twice, only its last value is read. So a second `--ignore` replaces the first.

| Exit code | Meaning |
|-|-|
| 0 | The server was told to stop, and stopped cleanly |
| 2 | An option is bad |
| 3 | Another server is using the data folder |
| 4 | The data folder is damaged |
| 1 | Something else failed, such as an address that's already taken |

Stet's runtime can also end it with 101 after a bug, 102 if memory runs out, or 143 if a shutdown
interrupts a write.

## Marking and watching
The operator connects to the `--control` address, and sends a line for each command.

- `mark` saves the current levels as exposure N of the selected pass, and replies `marked N`. Or it
  replies `refused` with one of the reasons below, and changes nothing. If the disk fails, it
  replies `error not-saved` or `error maybe-saved`.
- `mark anyway` is for a universe that you've struck on purpose. It leaves out the universes that
  have no sender, and has the same replies.
- `status` replies with one of the lines below.
- `watch` does too, and from then on sends the status again when it changes, which is checked every
  20 ms. The connection still takes commands.

A watcher that reads slowly gets old lines, and a watcher can stay at `ready` during a stall or its
own slow mark. So a camera script should ask `status`, on a connection that isn't watching, just
before it fires.

| Refusal | Meaning |
|-|-|
| `starting` | The server has listened for under 2.5 s, so a live desk may not have been heard. This comes ahead of any other reason |
| `stalled` | As for a status. Only `starting` comes ahead of this |
| `no-senders` | No universe has a sender |
| `no-sender universe U` | That universe is in the selected pass's latest exposure, lit or dark, and has no sender. `mark anyway` never gives this |
| `conflict universe U`, `out-of-step universe U`, `overloaded` | As for a status |

The lights match if every channel is within the tolerance of its saved level. A universe that isn't
in the exposure has to be dark, or have no sender. With a tolerance, the lights can creep from frame
to frame, since each mark is the next reference.

| Status | Meaning |
|-|-|
| `unmarked` | The selected pass has no exposure |
| `ready N` | The lights have matched exposure N for the hold time |
| `holding N` | They match, but haven't for long enough. The hold starts no earlier than the mark, nor in the server's first 2.5 s |
| `waiting N stalled` | The server paused for over 0.5 s, as from Ctrl-Z, a slow disk or sleep, so nobody knows how old its queued packets were. This comes ahead of any other reason, and lasts until 2.5 s after it has caught up. Then the hold starts again |
| `waiting N differs universe U channel C` | That channel is outside the tolerance |
| `waiting N conflict universe U` | Its highest-priority senders disagree |
| `waiting N out-of-step universe U` | A sender's count has jumped back, as at a restart, so its levels aren't known. It's heard again with its first levels after the old count has timed out, or caught up |
| `waiting N no-sender universe U` | Its senders have stopped, or been silent for over 2.5 s |
| `waiting N overloaded` | There are over 1,024 universes, or over 16 senders in one. This lasts for 2.5 s after the last packet that there was no room for, and then the hold starts again |

## Passes and cutting back
A frame can be shot in up to eight passes, and the lights are judged by the selected pass's latest
exposure. One pass is selected for all operators, and at first it's pass 1. Exposure numbers run on
across the passes, and are never used twice. Here the first frame has a beauty pass and a matte, and
the second frame's beauty pass is marked and then taken back:

| The lights | You send | The reply |
|-|-|-|
| Beauty | `mark` | `marked 1` |
| Beauty | `pass 2` | `pass 2 unmarked` |
| Matte | `mark` | `marked 2` |
| Matte | `pass 1` | `pass 1 exposure 1` |
| Beauty, for the hold time | `status` | `ready 1` |
| Beauty | `mark` | `marked 3` |
| Beauty | `cutback 2` | `back-to 2` |
| Beauty | `pass` | `pass 1 exposure 1` |
| Beauty | `mark` | `marked 4` |

- `pass P` selects a pass, and replies `pass P exposure N` with its latest exposure, or
  `pass P unmarked`. `pass` alone gives that reply for the selected pass.
- `cutback N` takes back every exposure above N, in every pass, and replies `back-to N`. Each pass
  returns to its latest exposure that's left, however old, or becomes unmarked. It can't be undone.

| Refusal | Meaning |
|-|-|
| `no-pass` | P isn't from 1 to 8 |
| `too-far` | N is more than 100 below the highest number ever given. This comes first |
| `no-exposure` | Exposure N was never made, or has been taken back |

P and N have one to nine digits. Both commands work from startup, whatever the desks are doing, and
are confirmed once they're on disk. If the disk fails, they reply as `mark` does. The hold starts
again whenever one changes the exposure to match, and no hold starts in the first 2.5 s.

A pass's first mark can lack a dead universe, since that pass has no earlier exposure to check it
against. So see that every universe is being sent before you make one.

## The data folder
A mark, a switch or a cutback that has been confirmed survives a crash or a power loss. But
confirmed marks can be lost if the data folder is replaced while it's in use, or if its log is cut
short after a crash, as by a bad copy. So stop the server before you move or copy the folder.

A data folder from before there were passes opens with its exposure in pass 1. Once anything has
been saved in it, the older server can't open it.

## Leaving channels out of the match
Some channels are meant to change between frames, such as a fire effect or a bench lamp. This leaves
out channel 3 of universe 1, and channels 10 to 12 of universe 2:

    tmp/main --sacn 127.0.0.1:5568 --control 127.0.0.1:5569 --ignore 1/3,2/10-12

A listed channel matches at any level, in every pass and exposure, and needn't be dark in a universe
that isn't in the exposure. A mark still saves its level. The list lasts for one run, so after a
restart without that channel in it, it's judged by the level that it was marked at.

Each item is `U/C` or `U/C-D`, with commas between them and no spaces. U is from 1 to 63,999, C and
D are from 1 to 512, D is at least C, and each has one to five digits. Items may come in any order,
repeat or overlap. With any other list, even an empty one, the server exits with 2 before it listens
or touches the data folder.

The rules about senders still apply. Tied senders that disagree are a `conflict`, even if it's only
on a listed channel, and a universe can be `no-sender` or `out-of-step`, even if all its channels
are listed. So give a backup desk that mirrors the main one a lower priority. At the same priority,
their packets arrive one after the other, and each change of a listed channel starts the hold again.

## When `ready` or a mark can be wrong
The server only knows what the packets tell it, and each has a count of just one byte.

| What happens | What goes wrong | For how long |
|-|-|-|
| A desk restarts, and its count is under 20 behind where it was | Its packets look late, so its old levels can be called ready or marked. If it said that it was stopping, its backup's can | Until its count catches up, which takes up to 20 packets, and at most 2.5 s |
| It restarts further behind | The same | Until two of its packets that aren't previews have arrived in order, and at most 2.5 s. If its first two arrive swapped, that takes a third |
| Its old levels time out before two such packets have arrived | It counts as gone, so its backup can be called ready or marked | Until its next levels arrive, which is at most 2.5 s more |
| One stray packet turns up over 128 behind, or after its desk has been silent for 2.5 s | It looks new, so its old levels can be called ready or marked | Until its desk has sent two more packets, or up to 20 if they look only a little late, and at most 2.5 s |
| A later packet, such as per-channel priority, overtakes a desk's levels | Those levels look late and are lost, so the ones before them can be called ready or marked | Until that desk's next levels arrive, and at most 2.5 s |
| A preview also says that it's stopping | That stops the desk's live output, so its backup can be called ready or marked | Until that desk's next levels arrive |
| The network loses packets, or the server stalls and its queue overflows | The hold doesn't start again, and the last levels that were heard can be called ready or marked | Until that desk's next packet arrives, and at most 2.5 s. After that it counts as gone, so a backup is judged in its place for as long as the loss lasts |
| The server stalls for up to 0.5 s | Packets count from when they're read, so a desk that died during the stall can be called ready or marked after its timeout | Up to 0.5 s longer than the timeout |
| It does so in a flood of datagrams, just as a desk is due to time out | That desk's next packet may still be queued, so with a hold of under 0.5 s its backup can be called ready. A mark is refused | Until the next check |
| The server stalls just as it's sending a status | That line is from before the stall | Until the next line, which a watcher gets as soon as the status changes |
| Every packet of a flicker is lost | The flicker is never seen, so `ready` can come early | Up to one hold time after the flicker |

A wrong mark stays the exposure until you mark again or cut back. So after a desk restarts or the
network falters, wait 6 s from when it's sending again before you mark, and the hold time as well
before you shoot. That covers 2.5 s for its old count to time out, 2.5 s for its next levels, and a
short stall.

## What's proved
Stet's compiler proves these rules for any packets, timing and order of commands. Where part of a
rule is only tested, the rule says so. They're about the packets that reach the server, so the table
above still applies. The packet layout is E1.31 as we know it, and hasn't been tried with a real
desk. The rules about saving assume that Stet's store does what its authors say.

**When you're told `ready`**
- You're only told `ready` once every universe has matched the selected pass's latest exposure for
  the whole hold time. That it comes as soon as it should over a whole run is only tested, against a
  slow model. So is that the line you're sent is the newest status.
- Even a flicker starts the hold again, and no later packet or timeout can hide it. An overload or a
  stall starts it again too, and no hold starts in the first 2.5 s.
- A switch or a cutback starts the hold again if it changes the exposure to match, even if that's
  undone at once. Otherwise it leaves the hold running.
- A universe is judged by exactly its highest-priority live senders. It doesn't match if they
  disagree, if a channel that isn't ignored is outside the tolerance, if it was saved and has no
  sender, or if a sender that's out of step may have control.
- What a `waiting` status blames is really at fault, down to the universe and the channel. That the
  line has the right words and numbers is only tested.
- No packet can change the exposure, the hold time, the tolerance or the ignored channels.

**Which packets count**
- A datagram of up to 1,500 bytes is accepted exactly when it's a well-formed data packet, and its
  sender, universe, count, priority and levels are read correctly. A stop is always read as a stop,
  and a preview or an alternate start code is never taken for levels, nor one for the other. That
  the socket hands each datagram over just as it was sent is only tested.
- No datagram can crash the code that decodes it or judges the lights. That the server goes on
  listening whatever arrives is only tested.
- A desk's levels stop counting when it says that it's stopping, or 2.5 s after the server read
  them. Time that they spent in the socket's queue isn't counted.
- For 2.5 s after a desk's newest packet, a repeat or one that's up to 128 behind can't change its
  levels or its count, keep it live or undo its stop, wherever the count wraps.
- Any other packet takes effect, and only for its own desk in its own universe. The exception is a
  17th sender or a 1,025th universe, which makes the set overloaded for 2.5 s.
- Making room forgets every silent desk and empty universe, and keeps every live desk's levels and
  count. That the server makes room and checks the lights every 20 ms is only tested.
- Two packets in a row that are behind their desk's count, and count up within 2.5 s, put that desk
  out of step, unless one is a preview. That's at once if the first was 20 or more behind, and
  otherwise once its old levels time out. One late packet is never enough. It's only tested that
  such packets reach this rule, that it applies no sooner, and which priorities the desk may then
  have.

**Stalls and queued packets**
- Before it works out a status or takes levels, the server reads the socket until nothing is queued,
  or for 4,096 datagrams of any size. That the queue holds fewer than that isn't proved, and when
  measured it held 2,520. That your `status` or `mark` gets such a reading from after you sent it is
  only tested.
- A gap of over 0.5 s between checks makes the set `stalled` for 2.5 s, and nothing else does. That
  comes ahead of any other reason in a status, and no levels are taken meanwhile. It's only tested
  that the machine's sleep is noticed, and that a status which a stall held up is sent as `stalled`.

**Marks**
- You're only told `marked` once the store has taken exactly the levels that were in control of each
  universe with a sender, into the pass that was then selected. That they survive a crash or a power
  loss, and are loaded at the next start, is only tested.
- Those levels are from the moment when the queue had been read. If a flood kept it from emptying,
  they're only taken if no desk was due to time out meanwhile.
- No mark is taken in the first 2.5 s, which is long enough to hear every live desk. That
  `refused starting` comes ahead of other reasons is only tested.
- No levels are taken during a stall, an overload or a conflict, while a desk that's out of step may
  have control, or with no sender at all. Such a refusal gives a true reason, apart from the
  `stalled` that a flood can cause. It's only tested that a mark is taken whenever there's no reason
  to refuse it, and that a refused one leaves the exposure and the hold alone.
- Only `mark anyway` makes an exposure that lacks a universe of the one before it in its pass, even
  when operators mark and cut back at once. Only a plain `mark` is refused for that, and the refusal
  names a saved universe that had no sender.

**Passes and cutbacks**
- A mark gets the next number, and changes neither the selected pass nor any other pass's latest
  exposure.
- A number that's in use keeps its pass and its levels, and one that was taken back never returns.
  Each save also checks that levels only go under the next number.
- A cutback takes back exactly the exposures above N, and a switch takes back none. A cutback is
  `too-far` or `no-exposure` exactly as the table says, and then changes nothing. That either
  command goes through whenever there's no reason to refuse it is only tested.
- Either is confirmed only once the store has taken it. That it survives a crash or a power loss is
  only tested.
- At most 108 exposures are kept, and one is only forgotten if no cutback could name it or return a
  pass to it. That its levels are then removed from the store is only tested.

**Ignored channels**
- A list is refused if any of its items is bad, and otherwise names just their channels. Reading one
  item is only tested, and so is passing the list on from the command line.
- A listed channel matches at any level, and `differs` never names it. Tied desks still have to
  agree on it at every moment, so even two that send the same effect keep starting the hold again.
- Every other channel is held to the tolerance, down to a flicker.
- A mark saves the levels of the listed channels too.

## What else is only tested
- The tests cover the options and their defaults, and the exit codes 0 to 3. They check that a bad
  `--ignore` list leaves the data folder untouched, and that a list lasts for only one run.
- They cover the rest of the operator's protocol: how commands are read, the words and numbers in a
  reply, the time limits, and that watchers are told of each change.
- They check that the server reads the clock afresh each time, and that `status` and `mark` take in
  the packets that are queued, whatever is ahead of them and wherever a stall falls.
- They check that operators who mark, switch and cut back at once get the replies of some order of
  their commands.
- They check that an older server's data folder opens.

## Speed and memory
When measured, 1,024 full universes at 44 frames a second took a fifth of one core and 10 MB. With
16 such senders in every universe, datagrams were lost, though the operator still got replies.
Over 6,000 marks of 1,024 universes, memory leveled off at about 90 MB. The data folder rose and
fell as the store rewrote its log, and peaked at about 820 MB. With 4 universes, both stayed near
6 MB.
The longest `--ignore` list that Linux allows, naming some 17,700 universes, added 12 MB.
