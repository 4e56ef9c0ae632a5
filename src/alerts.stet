// What the manager is told when the worker can't keep track of a repair. A report can't say that,
// since it has to be saved before it's sent.

pub type Problem =
  | cannot_read  // The repair's trade, summary and contractors can't be read.
  | cannot_load  // Its saved progress is damaged or unreadable.
  | cannot_save  // Its progress can't be saved.
