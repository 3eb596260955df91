// The plain account of a survey that its claims refer to, in which every path is remembered. None
// of it is compiled.
import ./fate { Outcome }
import ./launch { Launch }

// By path number, the launches that have been handed out and the outcomes that have been recorded.
pub spec data Ledger { launches: List<Launch> = [], outcomes: List<Outcome> = [] }
