// What the caller knows about the past. Subjects and kinds are compared exactly as they're spelled.

// Something that may have led to an outcome, such as a letter (the kind) to a donor (the subject).
pub data Event { subject: Text, kind: Text, time: Moment }

// A result to give credit for, such as a donation. Its value is in whole units, such as cents.
pub data Outcome { subject: Text, time: Moment, value: Int }
