// The state of the interface.
import ./estimate { Estimate }

pub data App { estimate: Estimate, question_row: Size = 0, entry: Entry? = none }

// A value that the producer is typing.
pub data Entry { field: Field, typed: Text = "", problem: Text = "" }

pub type Field = client | budget | screens(Text)
