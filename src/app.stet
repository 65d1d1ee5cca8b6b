// The state of the interface.
import ./estimate { Estimate }

pub data App { estimate: Estimate, question_row: Size = 0 }
