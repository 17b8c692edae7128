// A practice as it was written down, before anything has been checked or judged.
import ./rows { Bell, Strike }

// `ringers` has the name of whoever rang each bell, where that's known.
pub data Recording { title: Text, note: Text, strikes: List<Strike>, ringers: Map<Bell, Text> }
