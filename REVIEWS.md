# Reviews

## 2027-01-06, at 7fd4247
Everything here was seen on the built server, with the default hold of 1 s unless it says otherwise.
A "stall" is SIGSTOP and then SIGCONT, as with Ctrl-Z and `fg`. Desks send ten times a second.

### Bugs, worst first
**1. After a stall, a desk that died during it is called ready, and is marked.**
- Input: a desk sends universe 1 at level 200. Send `mark`, and `watch` until `ready 1`. Stall the
  server. The desk sends for 0.3 s more, and then goes silent for good. Resume 10 s after that. The
  socket drops nothing.
- Right answer: `waiting 1 no-sender universe 1`, and never `ready`. By SPEC.md and rules 3 and 4, a
  sender that's silent past the timeout has no control, and a saved universe without one never
  matches. README.md's table only excuses a stall whose queue overflows.
- What it did: the watcher got `holding 1` at 10.0 s after the desk's last packet, `ready 1` at
  11.0 s, and `no-sender` only at 12.5 s. Resumed after 1.5 s instead, it kept `ready 1` until 4.0 s.
- The same with a backup: the main desk has priority 150 and level 200, and a backup has priority 100
  and level 50. The main desk dies 0.3 s into a stall of 4.3 s. At 5.2 s after its last packet,
  `status` gave `ready 1`, where `waiting 1 differs universe 1 channel 1` is right. Then `mark` gave
  `marked 2` and saved the dead desk's level, so the backup's unchanged 50 later gave `differs`.

**2. A desk that restarts and sends per-channel priority (start code 0xDD) is judged and marked by its
old levels for longer than rule 8 allows.**
- Input: mark level 200, and wait for `ready 1`. Say the desk's last count was N. It now sends a 0xDD
  packet with count N-20, and then ten packets of level 9 with counts N-19 to N-10, over a second.
  Send `status` and `mark`.
- Right answer: `waiting 1 out-of-step universe 1`, and a refusal. Rule 8 says that a desk that has
  sent two packets since its count jumped back by 20 or more is never judged or marked by its old
  levels, and README.md's table says "until its second packet".
- What it did: `ready 1` and `marked 2`, after eleven packets. Exposure 2 has the old level, so the
  desk's unchanged 9 later gave `waiting 2 differs universe 1 channel 1`.
- A further jump shows it more briefly. From N-50, with 0xDD and levels in turn, `status` gave
  `ready 1` after the second and third packets, and `out-of-step` only after the fourth.

**3. `status` and `mark` overlook a packet that's queued behind many oversized datagrams.**
- Input: mark level 200, and wait for `ready 1`. Stall the server, and send it 300 datagrams of 1,501
  bytes, and then the desk's next packet, at level 7. Send `status` or `mark`, and resume at once. The
  socket drops nothing.
- Right answer: `waiting 1 differs universe 1 channel 1`, or a mark of level 7. Rule 9 says that no
  status or mark overlooks a packet that's queued on the socket, even after a stall.
- What it did: `ready 1`, and the next `status` gave `differs`. Or `marked 2`, which saved the old
  level, so the next `status` gave `waiting 2 differs universe 1 channel 1`. With 70 such datagrams
  `status` was wrong too, and with 40 it was right. It takes other traffic on the sACN port.

### For the owner to decide
- **Tied desks and `--ignore`** (NOTES.md's open question). With `--ignore 1/2`, tied desks at 200, 10
  and 200, 11 give `conflict`, and `mark` is refused. It's wider than the question says: two desks
  that send the *same* changing levels on channel 2, back to back, stayed `holding 1` for all of a 5 s
  trial, with no reason given. So a mirrored backup at the same priority defeats the option, though
  the ticket says that nothing on a listed channel starts the hold again.
- **A pass's first mark can lack a dead universe.** Mark universes 1 and 2 in pass 1, and let 2 go
  silent. `mark` is refused there, but after `pass 2` it gives `marked 2` and then `ready 2`, with no
  warning that those lamps are dead.
- **A second `--ignore` replaces the first, silently.** With `--ignore 1/2 --ignore 1/3`, channel 2 is
  judged. `--ignore junk --ignore 1/3` starts, though the ticket calls a bad list a bad option.
- **A log that's cut short after a crash loses confirmed marks, and the server still starts.** After
  five marks and a kill, I cut state.1 to half of its text. The server logged that it had removed an
  incomplete line, `pass` gave `pass 1 exposure 1`, and the next mark was `marked 2` again, with other
  levels. After a clean stop, the same cut exits with 4. A bad copy of the folder could do this.
- **A data folder that's replaced while in use takes one more mark.** I moved it aside and put a copy
  in its place. `mark` gave `marked 2`, and then `error not-saved`. A restart had only exposure 1.
- **The gaps in README.md's table are real.** A restart 15 behind gave `ready` and a mark of the old
  level 0.8 s later. A stray packet 140 behind, from a desk that sent no more, gave `ready`. So did a
  change that was lost when the queue overflowed. The queue overflowed here without any stall, when
  two tied desks each sent 1,024 universes 44 times a second and an operator kept marking.

### Tried, with no bug found
- 4,800 random marks, switches and cutbacks with an ignored channel and eight kills, against a model
  that keeps every exposure. Each reply, and the levels of each exposure returned to, were right.
- 30 operators who mark and switch at once, and `cutback 1` cut off before its newline.
- 250 one-packet flickers beside an ignored channel, with a hold of 40 ms. A watcher heard of each.
- Odd lists, holds, tolerances and folder names, and a second server on the same UDP port or folder.
- Each data file removed, emptied, cut or with a bit flipped, after a kill and after a clean stop. A
  folder that's linked, removed while in use or from the older server, and writes that fail at a
  limit on file size and then work again.
- 1,200 marks of 1,024 universes at 44 frames a second, with a changing ignored channel in each. The
  slowest took 15 ms, a cutback of 100 took 10 ms, and a restart 0.5 s.
