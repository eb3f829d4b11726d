// The rules that compare calls, proved of the real Tracker. Nothing runs this. README.md names the
// claims behind each of its lines, and the parts below are in its order. The claims about a single
// call are on that call, in tilt.stet.
//
// Each rule's conditions and result are stated without the plain version, so a slip in that can't
// hide a breach of one. They use only the terms in proved/terms.stet. A rule's `proof` and `prove`
// steps do use the plain version, as do their lemmas in proofs/proved.stet.
//
// Most rules use the calls that take temperatures, and proved/temperatures.stet shows that the
// others are the same calls with every temperature missing.
import ./model { Filter, Sway }
import ./status { Status }
import ./tests/plain
import ./tilt { Alarm, Settings, Tracker }

part proved/gaps, proved/temperatures, proved/readings, proved/repeats, proved/refits
part proved/batches, proved/verdicts, proved/safety
part proved/terms, proofs/proved
