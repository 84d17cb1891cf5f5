// A tuple space that the threads and tasks of one process share.

pub module

import ./rows

pub type Field = rows.Field
pub type Part = rows.Part
pub type Row = rows.Row
