// Why a request was rejected. The client gets "ERR", the reason's name and what it's about.

pub type Reason =
  | unknown     // There's no such command.
  | args        // It has the wrong number of arguments.
  | bad         // An argument is malformed or out of range.
  | missing     // There's no such interpreter, client, job or chain.
  | exists      // A job already has that name.
  | covered     // The job has no open seat.
  | assigned    // The interpreter is already on the job.
  | unassigned  // The interpreter isn't on the job.
  | unskilled   // The interpreter would lack a skill that the job needs.
  | excluded    // One of the job's clients has excluded the interpreter.
  | absent      // The interpreter is away for some of the job.
  | clash       // The interpreter would have too little time to travel and rest between two jobs.
                // The last one named may be a job that they left after it began.
  | stale       // A job or an interpreter's schedule has changed since the chain was found.
  | broken      // The plan's chains for these vacancies can't be committed as they were kept.
  | begun       // The chain would take someone off a job that has begun.
  | ended       // The vacancy's job has ended.
  | uncovered   // The chain would leave a seat open.
  | no_session  // The request has to follow a COVER.
  | no_trial    // The request has to follow a TRY, or for some a KEEP.
  | uninvolved  // This interpreter's jobs wouldn't end up any different.
  | waiting     // These interpreters haven't agreed yet.
  | long        // The listing would have too many lines.
  | busy        // The server is overloaded or stopping, and did nothing.
  | full        // A quota has been reached.

pub data Rejection { reason: Reason, about: Text }

pub fn Rejection.new(reason: Reason, about: Str = "") -> Rejection { Rejection { reason, about } }

pub fn Rejection.reply(self) -> Text {
  if @about.is_empty() { "ERR {@reason.name}" } else { "ERR {@reason.name} {@about}" }
}
