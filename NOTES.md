# Notes

## Open questions
- **Should intervals outlive the process?** The spec doesn't mention saving, so they don't. A restart
  loses the history, the open interval, the gauges' levels and the tally.
- **Should a gauge ever be forgotten?** The spec says that it keeps its level, so it's kept until the
  server stops.
- **Who may send and read?** The spec has no accounts, so anyone who can reach a port may use it.

## Rules that must always hold
1. Every accepted line counts in exactly one interval: the one that's open when the server reads it.
2. A counter sampled at one in ten adds ten times its value, and likewise for other rates.
3. A gauge keeps its level through a quiet interval, while counters, timers and sets start again
   empty.
4. A bad line costs only itself. It changes no metric, it's in the tally, and the good lines of its
   datagram still count.
5. A timer's percentile is a timing that was really sent, at the right rank, and a set counts each
   member once.
6. An application never waits. The server sends it nothing, and a slow reader doesn't hold up its
   lines.
7. Nothing that anyone sends stops the server, or makes it grow without limit.
